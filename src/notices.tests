import server/scenarios { checkpoint, last_as_reply, wait }
import ./deals { cast }
import ./main { play }

test "a farm gets one mail, with a link, when a buyer confirms or declines" with scenarios {
  play(() => {
    (scene, to_ann) = (cast(), "MAIL ann@example.com")
    since = checkpoint()
    id = scene.ask(1)
    answer =
      each(Server.deals.confirm(scene.seen(), 5, ""), Server.deals.decline(scene.seen(), "Full"))
    scene.buyer.send(answer)
    expect scene.buyer.send(answer) fails _
    wait(1m)
    expect since.outgoing_calls(to_ann).size == 1
    expect last_as_reply(since.outgoing_calls(to_ann)).body.lines()[0]
      == "https://app.example/harvests/{id}"
  })
}
