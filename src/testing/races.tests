// Sends calls at the same time. Do that inside `simulate`, which varies their order.
import tasks
import server/scenarios { Call, Reply }

pub fn race(calls: [Call]) -> List<Reply> { tasks.map_index(calls.size, i => calls[i].send()) }

// Races the calls, and returns whether each succeeded.
pub fn winners(calls: [Call]) -> List<Bool> { race(calls).map(reply => reply.status() == 200) }
