import test_tabs { css }
import server/scenarios { anonymous, kill, start }
import ./account { joined }
import ./main { play }
import ./people { invited }

with scenarios

test "a coach's exercises are listed for them alone, newest first" with test_tabs {
  play(() => {
    (cora, dev) = (invited("cora", :coach).0, invited("dev", :coach).0)
    _ = cora.send(Server.exercises.create("Winter"))
    _ = dev.send(Server.exercises.create("Someone else's"))
    tab = cora.open_tab("/")
    tab.type("Title of a new exercise", " ")
    tab.click("Start an exercise")
    expect tab.is_visible("Enter a title of up to 100 characters.")
    tab.type("Title of a new exercise", "Spring")
    tab.click("Start an exercise")
    tab.visit("/")
    expect tab.texts(css(".coached h3")) == ["Spring", "Winter"]
  })
}

test "only a coach can start an exercise" with test_tabs {
  play(() => {
    (ann, creating) = (joined("ann"), Server.exercises.create("Mine"))
    expect not ann.open_tab("/").is_visible("Start an exercise")
    expect ann.send(creating) fails e and e.message == "Only a coach can run an exercise."
    expect anonymous().send(creating) fails e and e.kind is :signed_out
  })
}

test "an exercise is started once, even if it's sent again after the server is killed" {
  play(() => {
    cora = invited("cora", :coach).0
    same_call = cora.with_header("idempotency-key", "k1")
    id = same_call.send(Server.exercises.create("Spring"))
    kill()
    start([])
    expect same_call.send(Server.exercises.create("Spring")) == id
    expect cora.send(Server.exercises.mine()).size == 1
  })
}
