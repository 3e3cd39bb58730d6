import server/scenarios { checkpoint, last_as_reply, wait }
import ./deals
import ./main { play }
import ./testing/farms { cast, confirming }

test "a farm gets one mail, with a link, when a buyer confirms or declines" with scenarios {
  play(() => {
    (scene, to_ann) = (cast(), "MAIL ann@example.com")
    since = checkpoint()
    id = scene.ask(1)
    answer = each(confirming(scene.seen(), 5), Server.deals.decline(scene.seen(), "Full"))
    scene.buyer.send(answer)
    expect scene.buyer.send(answer) fails _
    wait(1m)
    expect since.outgoing_calls(to_ann).size == 1
    expect last_as_reply(since.outgoing_calls(to_ann)).body.lines()[0]
      == "https://app.example/harvests/{id}"
  })
}

test "a farm gets a link when a buyer calls a harvest off, but not when it does" with scenarios {
  play(() => {
    (scene, is_by_buyer) = (cast(), each(false, true))
    id = scene.agree_one_price(0)
    wait(168h)
    since = checkpoint()
    caller = if is_by_buyer { scene.buyer } else { scene.farmer }
    caller.send(Server.deals.call_off(scene.seen(), "Nothing came."))
    wait(1m)
    mails = since.outgoing_calls("MAIL ann@example.com")
    expect mails.size == (if is_by_buyer { 1 } else { 0 })
    if is_by_buyer {
      expect last_as_reply(mails).body.lines()[..3]
        == ["https://app.example/harvests/{id}", "", "Open that link to read why."]
    }
  })
}
