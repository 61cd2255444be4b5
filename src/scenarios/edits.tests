// Edits that are refused, that race with one another, or that remove something.
import tasks
import server/scenarios
import ../main { with_server }
import ./helpers/arguments { fox, only, owl, placing, Shot }
import ./helpers/client { call, call_line, chart_of, exchange, put_puppet, put_shot, set_up, shoot }
import ./helpers/replies { done, is_refused, is_result, mouths_in, revised }

with scenarios

test "a call that's refused partway changes nothing" {
  with_server(() => {
    set_up(["s1"])
    expect is_refused(call("shoot", placing("s1", [(1, "teeth"), (1, "shut")])), "frame_shot")
    expect mouths_in(chart_of("s1")) == "wide shut teeth teeth"
  })
}

test "when animators shoot one frame at once with different mouths, just one succeeds" {
  with_server(() => {
    set_up(["s1"])
    mouths = ["shut", "wide", "teeth"]
    replies = simulate(only: [], () => tasks.map(mouths, mouth => {
      call("shoot", placing("s1", [(1, mouth)]), from: mouth)
    }))

    winner = replies.find_where(reply => is_result(reply)) else panic("nobody succeeded")
    expect replies.count(reply => is_refused(reply, "frame_shot")) == 2
    expect mouths_in(chart_of("s1")) == "{mouths[winner]} shut teeth teeth"
  })
}

test "a chart that's asked for after a shoot has that frame, whatever else is being shot" {
  with_server(() => {
    set_up(["s1"])
    charts = simulate(only: [], () => tasks.map_index(3, at => {
      shoot = call_line(1, "shoot", placing("s1", [(at + 1, "wide")]))
      exchange("client-{at}", [shoot, call_line(2, "chart", only("s1"))], 2)[1]
    }))

    for at, chart in charts { expect mouths_in(chart).words().get(at) == "wide" }
    expect mouths_in(chart_of("s1")) == "wide wide wide teeth"
  })
}

test "puppets and shots are listed until they're removed" {
  with_server(() => {
    set_up(["s2", "s1"])
    expect call("remove_shot", only("s2")) == done
    expect call("list", "\{}")
      == `{"id":1,"result":{"puppets":["fox"],"shots":[{"shot":"s1","puppet":"fox","revision":2}]}}`
    expect call("remove_shot", only("s1")) == done
    expect call("remove_puppet", `{"puppet":"fox"}`) == done
    expect call("list", "\{}") == `{"id":1,"result":{"puppets":[],"shots":[]}}`
  })
}

test "a shot's revision still rises after a puppet is removed, so its old chart isn't sent" {
  with_server(() => {
    put_puppet(fox)
    put_shot(Shot { sounds: [("F", 0, 800)], frames: 8 })
    expect chart_of("s1").contains(`"revision":1,`)
    put_puppet(owl)
    expect call("remove_puppet", `{"puppet":"owl"}`) == done

    put_shot(Shot { sounds: [("AA", 0, 800)], frames: 8 })
    again = chart_of("s1")
    expect again.contains(`"revision":2,`)
    expect mouths_in(again) == "wide wide wide wide wide wide wide wide"
  })
}

test "a shot that's removed and put again gets a later revision" {
  with_server(() => {
    put_puppet(fox)
    silent = Shot { sounds: [] }
    expect call("put_shot", silent.args()) == revised(1)
    expect call("remove_shot", only("s1")) == done
    expect is_refused(call("remove_shot", only("s1")), "no_such_shot")
    expect call("put_shot", silent.args()) == revised(3)
  })
}
