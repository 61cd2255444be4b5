// Mouths that lead the sound.
import json
import tasks
import server/scenarios
import ../main { with_server }
import ./helpers/arguments { bring_args, fox, placing, Shot, Sounds, twos }
import ./helpers/client {
  call, call_line, chart_of, pin, put_puppet, put_shot, put_steps, restart_after_power_cut, send,
  shoot,
}
import ./helpers/replies {
  bring_reply, has_conflicts, is_refused, m_conflict, mouths_in, poses_in, revised, sounds_in,
}

with scenarios

const late_f_ah = Shot { sounds: [("F", 200, 400), ("AA", 400, 700)], frames: 8 }

test "a lead is saved with its shot, and leaving it out is the same as a lead of 0" {
  with_server(() => {
    put_puppet(fox)
    put_shot(Shot { ..late_f_ah, lead: 2 })
    led = chart_of("s1")
    expect sounds_in(led) == "F F AA AA AA rest rest rest"
    expect mouths_in(led) == "teeth teeth wide wide wide shut shut shut"
    expect led.contains(`"swaps":2,`) and led.ends_with(`"lead_frames":2}}}`)
    expect call("bring", bring_args(["s1"]))
      == bring_reply([`{"puppet":"fox","mouths":["teeth","wide","shut"],"unavailable":[]}`])

    expect call("put_shot", Shot { ..late_f_ah, lead: 2 }.args()) == revised(1)
    restart_after_power_cut()
    expect chart_of("s1") == led

    expect call("put_shot", late_f_ah.args()) == revised(2)
    plain = chart_of("s1")
    expect sounds_in(plain) == "rest rest F F AA AA AA rest" and not plain.contains("lead")
    put_shot(Shot { ..late_f_ah, lead: 0 })
    expect chart_of("s1") == plain
  })
}

test "a lead needn't be a whole number of milliseconds" {
  with_server(() => {
    put_puppet(fox)
    sounds: Sounds = [("F", 104, 146), ("AA", 146, 250)]
    put_shot(Shot { sounds, fps: 24, frames: 8 })
    expect sounds_in(chart_of("s1")) == "rest rest F F AA AA rest rest"
    put_shot(Shot { sounds, fps: 24, frames: 8, lead: 1 })
    led = chart_of("s1")
    expect sounds_in(led) == "rest F F AA AA rest rest rest"
    expect mouths_in(led) == "shut teeth teeth wide wide shut shut shut"
  })
}

test "what moves before the first frame is cut off" {
  with_server(() => {
    put_puppet(fox)
    put_shot(Shot { sounds: [("F", 0, 230), ("AA", 300, 500)], frames: 8, lead: 2 })
    expect sounds_in(chart_of("s1")) == "F AA AA rest rest rest rest rest"
    for change in [230, 200] {
      put_shot(Shot { sounds: [("F", 0, change), ("AA", change, 400)], frames: 8, lead: 2 })
      expect sounds_in(chart_of("s1")) == "AA AA rest rest rest rest rest rest"
    }
  })
}

test "closed lips that a lead moves out of the shot fall on frame 1" {
  with_server(() => {
    put_puppet(fox)
    put_shot(Shot { sounds: [("M", 0, 80), ("AA", 80, 500)], frames: 8, lead: 2 })
    free = chart_of("s1")
    expect sounds_in(free) == "M AA AA rest rest rest rest rest"
    expect mouths_in(free) == "shut wide wide shut shut shut shut shut" and has_conflicts(free, [])

    pin("s1", [(1, "wide")])
    expect has_conflicts(chart_of("s1"), [m_conflict(1, 0, "wide", "pinned")])
  })
}

test "closed lips that a lead moves out of the shot get all of the first pose" {
  with_server(() => {
    put_puppet(fox)
    put_shot(Shot { sounds: [("M", 0, 80), ("AA", 80, 600)], frames: 8, lead: 2 })
    put_steps("s1", twos)
    free = chart_of("s1")
    expect sounds_in(free) == "M M AA AA rest rest rest rest"
    expect mouths_in(free) == "shut shut wide wide shut shut shut shut"

    shoot("s1", [(2, "wide")])
    shot = chart_of("s1")
    expect mouths_in(shot) == "wide wide wide wide shut shut shut shut"
    expect has_conflicts(shot, [1, 2].map(frame => m_conflict(frame, 0, "wide", "shot")))
  })
}

test "closed lips that a lead moves out of the shot have no length, and each get a conflict" {
  (m_end, winner) = each((180, "B"), (230, "M"))
  with_server(() => {
    put_puppet(fox)
    put_shot(Shot {
      sounds: [("B", 0, 50), ("M", 100, m_end), ("AA", m_end, 500)],
      frames: 8,
      lead: 2,
    })

    pin("s1", [(1, "wide")])
    chart = chart_of("s1")
    expect sounds_in(chart) == "{winner} AA AA rest rest rest rest rest"
    b_conflict = `{"frame":1,"sound":"B","start_ms":0,"mouth":"wide","cause":"pinned"}`
    expect has_conflicts(chart, [b_conflict, m_conflict(1, 100, "wide", "pinned")])
  })
}

test "a lead moves the sounds over poses that stay where they are" {
  with_server(() => {
    put_puppet(fox)
    sounds: Sounds = [("AA", 100, 380), ("M", 380, 420), ("AA", 420, 700)]
    put_shot(Shot { sounds, frames: 8 })
    put_steps("s1", twos)
    expect sounds_in(chart_of("s1")) == "AA AA AA AA M M rest rest"
    put_shot(Shot { sounds, frames: 8, lead: 1 })
    led = chart_of("s1")
    expect poses_in(led) == "1 1 2 2 3 3 4 4" and sounds_in(led) == "AA AA M M AA AA rest rest"
    expect mouths_in(led) == "wide wide shut shut wide wide shut shut" and has_conflicts(led, [])
  })
}

test "a lead can change over fixed frames, and a conflict has the start that was sent" {
  with_server(() => {
    put_puppet(fox)
    sounds: Sounds = [("AA", 200, 400), ("M", 400, 500), ("AA", 500, 700)]
    put_shot(Shot { sounds, frames: 8 })
    shoot("s1", [(3, "wide")])
    pin("s1", [(5, "shut")])
    expect has_conflicts(chart_of("s1"), [])

    put_shot(Shot { sounds, frames: 8, lead: 2 })
    led = chart_of("s1")
    expect sounds_in(led) == "AA AA M AA AA rest rest rest"
    expect mouths_in(led) == "wide wide wide wide shut shut shut shut"
    expect led.contains(`{"frame":3,"sound":"M","mouth":"wide","fixed":"shot"}`)
    expect led.contains(`{"frame":5,"sound":"AA","mouth":"shut","fixed":"pinned"}`)
    expect has_conflicts(led, [m_conflict(3, 400, "wide", "shot")])
  })
}

test "a lead is a whole number up to 12, and the dialogue is checked as it was sent" {
  with_server(() => {
    put_puppet(fox)
    put_shot(Shot { ..late_f_ah, lead: 2 })
    led = chart_of("s1")
    for bad in ["-1", "13", "1.5", `"2"`, "true", "null"] {
      reply = call("put_shot", late_f_ah.args_with("lead_frames", bad))
      expect is_refused(reply, "bad_request") and reply.contains("lead_frames")
    }

    too_late = Shot { ..late_f_ah, sounds: late_f_ah.sounds + [("AA", 800, 900)], lead: 2 }
    expect is_refused(call("put_shot", too_late.args()), "bad_request")
    expect chart_of("s1") == led

    put_shot(Shot { ..late_f_ah, lead: 12 })
    silent = chart_of("s1")
    expect sounds_in(silent) == "rest rest rest rest rest rest rest rest"
    expect mouths_in(silent) == "shut shut shut shut shut shut shut shut"
  })
}

test "a sound that reaches the cut is held to it, however far it runs past" {
  with_server(() => {
    put_puppet(fox)
    for end_ms in [800, 810, 1000] {
      put_shot(Shot { sounds: [("AA", 400, end_ms)], frames: 8, lead: 2 })
      held = chart_of("s1")
      expect sounds_in(held) == "rest rest AA AA AA AA AA AA"
      expect mouths_in(held) == "shut shut wide wide wide wide wide wide"
      put_shot(Shot { sounds: [("AA", 400, end_ms)], frames: 8, lead: 12 })
      expect mouths_in(chart_of("s1")) == "wide wide wide wide wide wide wide wide"
    }
  })
}

// At 24 frames a second, the cut is at 333⅓ ms.
test "a sound that ends just short of the cut isn't held" {
  with_server(() => {
    put_puppet(fox)
    put_shot(Shot { sounds: [("AA", 400, 799)], frames: 8, lead: 2 })
    expect mouths_in(chart_of("s1")) == "shut shut wide wide wide wide shut shut"
    put_shot(Shot { sounds: [("AA", 125, 334)], fps: 24, frames: 8, lead: 2 })
    expect mouths_in(chart_of("s1")) == "shut wide wide wide wide wide wide wide"
    put_shot(Shot { sounds: [("AA", 125, 333)], fps: 24, frames: 8, lead: 2 })
    expect mouths_in(chart_of("s1")) == "shut wide wide wide wide wide shut shut"
  })
}

test "closed lips that are held to the cut get a conflict there" {
  with_server(() => {
    put_puppet(fox)
    put_shot(Shot { sounds: [("AA", 400, 700), ("M", 700, 1000)], frames: 8, lead: 2 })
    expect sounds_in(chart_of("s1")) == "rest rest AA AA AA M M M"
    pin("s1", [(8, "wide")])
    expect has_conflicts(chart_of("s1"), [m_conflict(8, 700, "wide", "pinned")])
  })
}

test "when leads race with a shoot, all are accepted and the later lead stays" {
  with_server(() => {
    put_puppet(fox)
    put_shot(Shot { ..late_f_ah, lead: 0 })
    lines = [
      call_line(1, "put_shot", Shot { ..late_f_ah, lead: 1 }.args()),
      call_line(1, "put_shot", Shot { ..late_f_ah, lead: 2 }.args()),
      call_line(1, "shoot", placing("s1", [(1, "wide")])),
    ]
    replies = simulate(only: [], () => tasks.map_index(3, at => send("client-{at}", lines[at])))

    revisions = replies.map(reply => json.parse(reply).at("result").at("revision").int())
    expect revisions.sorted() == [2, 3, 4]
    expect mouths_in(chart_of("s1"))
      == if revisions[0] > revisions[1] {
        "wide teeth teeth wide wide wide shut shut"
      } else {
        "wide teeth wide wide wide shut shut shut"
      }
  })
}
