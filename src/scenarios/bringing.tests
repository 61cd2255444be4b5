// The lists of mouths to bring, and the warnings about lost ones.
import json
import server/scenarios
import ../main { with_server }
import ./helpers/arguments { amph, bring_args, fox, owl, placing, Puppet, Shape, Shot, SmallFrame }
import ./helpers/client {
  call, chart_of, pin, put_puppet, put_shot, restart_after_power_cut, shoot,
}
import ./helpers/replies { bring_reply, is_refused, is_result, mouths_in }

with scenarios

// The shot s1 is all F. Frames 3 and 2 are pinned to wide, which then breaks.
fn pin_and_lose_wide() {
  put_puppet(fox)
  put_shot(Shot { sounds: [("F", 0, 400)] })
  pin("s1", [(3, "wide"), (2, "wide")])
  put_puppet(fox.with_lost("wide"))
}

const kit_with_lost_wide = `{"puppet":"fox","mouths":["teeth","wide"],"unavailable":["wide"]}`

test "a pin to a lost mouth is warned of until it's shot or taken out" {
  with_server(() => {
    pin_and_lose_wide()
    pinned = chart_of("s1")
    expect mouths_in(pinned) == "teeth wide wide teeth"
    expect pinned.contains(`"conflicts":[],"bring":["teeth","wide"]`)
    expect pinned.contains(`"unavailable":[{"frame":2,"mouth":"wide"},{"frame":3,"mouth":"wide"}]`)
    expect call("bring", bring_args(["s1"])) == bring_reply([kit_with_lost_wide])

    shoot("s1", [(2, "wide")])
    expect chart_of("s1").contains(`"unavailable":[{"frame":3,"mouth":"wide"}]`)

    expect is_result(call("unpin", `{"shot":"s1","frames":[3]}`))
    unpinned = chart_of("s1")
    expect mouths_in(unpinned) == "teeth wide teeth teeth"
    expect unpinned.contains(`"bring":["teeth"]`) and unpinned.contains(`"unavailable":[]`)
    expect call("bring", bring_args(["s1"]))
      == bring_reply([`{"puppet":"fox","mouths":["teeth"],"unavailable":[]}`])
  })
}

test "one puppet's lost mouth isn't confused with another's of the same name" {
  with_server(() => {
    pin_and_lose_wide()
    put_puppet(owl)
    put_shot(Shot { name: "s2", puppet: "owl", sounds: [("AA", 0, 400)] })
    expect call("bring", bring_args(["s1", "s2"]))
      == bring_reply([kit_with_lost_wide, `{"puppet":"owl","mouths":["wide"],"unavailable":[]}`])
  })
}

test "a pin can be both a conflict and unavailable, and finding its mouth leaves the conflict" {
  with_server(() => {
    put_puppet(fox)
    put_shot(Shot { sounds: [("M", 0, 100), ("F", 100, 400)] })
    put_puppet(fox.with_lost("wide"))
    pin("s1", [(1, "wide")])
    conflicts = `"conflicts":[{"frame":1,"sound":"M","start_ms":0,"mouth":"wide","cause":"pinned"}]`
    lost = chart_of("s1")
    expect lost.contains(conflicts) and lost.contains(`"unavailable":[{"frame":1,"mouth":"wide"}]`)

    restart_after_power_cut()
    expect chart_of("s1") == lost

    put_puppet(fox)
    found = chart_of("s1")
    expect found.contains(conflicts) and found.contains(`"unavailable":[]`)
  })
}

test "one call can name 1,000 shots even if they're ready, and an unknown shot is refused first" {
  with_server(() => {
    put_puppet(fox)
    put_shot(Shot { sounds: [("F", 0, 400)] })
    expect is_result(chart_of("s1"))

    most = List<Text>.filled(1_000, "s1")
    expect call("bring", bring_args(most))
      == bring_reply([`{"puppet":"fox","mouths":["teeth"],"unavailable":[]}`])
    expect is_refused(call("bring", bring_args(most + ["s1"])), "full")
    expect is_refused(call("bring", bring_args(most + ["s9"])), "no_such_shot")
  })
}

// ## The list to bring against the charts

// Both puppets have the same names for their mouths.
table Take | puppet: Str {
  s1       | "fox"
  s2       | "owl"
  s3       | "fox"
}

data Progress { shot: Take, first: SmallFrame, last: SmallFrame, shape: Shape, is_pin: Bool }
type Workday = List<Progress> where it.size <= 8
type Takes = List<Take> where it.size <= 5

// Returns the reply that `bring` should give, going by just the rows of the shots' charts and the
// mouths that fox has lost.
fn list_from_charts(shots: [Take], lost: [Text]) -> Text {
  var needed = Map<Text, List<Text>>()
  for shot in shots {
    reply = json.parse(chart_of(shot.name))
    for row in reply.at("result").at("chart").at("frames").items() {
      if row.at("fixed").has_value() and row.at("fixed").text() == "shot" { continue }
      needed.get_or_insert(shot.puppet, []).push_unique(row.at("mouth").text())
    }
  }

  bring_reply(needed.map((puppet, mouths) => {
    unavailable = mouths.filter(mouth => puppet == "fox" and lost.has(mouth))
    json.object()
      .put("puppet", puppet)
      .put("mouths", mouths)
      .put("unavailable", unavailable)
      .finish()
  }))
}

fn check_lists(asked: [Take], lost: [Text]) {
  for shots in [asked, Take.all[..]] {
    names = shots.map(shot => Text(shot.name))
    expect call("bring", bring_args(names)) == list_from_charts(shots, lost)
  }
}

test "the list to bring has just the mouths of the shots' unshot frames, and names lost ones" (
  day: Workday,
  asked: Takes,
) {
  with_server(() => {
    for shot in Take.all {
      put_puppet(Puppet { ..fox, name: shot.puppet })
      put_shot(Shot { name: shot.name, puppet: shot.puppet, sounds: amph })
    }

    for step in day {
      frames = [1, 2, 3, 4].filter(frame => step.first <= frame <= max(step.first, step.last))
      placements = placing(step.shot.name, frames.map(frame => (frame, step.shape.name)))
      _ = call(if step.is_pin { "pin" } else { "shoot" }, placements)  // It may be refused.
      check_lists(asked, [])
    }

    var lost = List<Text>(), puppet = fox
    for mouth in ["teeth", "shut"] {
      lost.push(mouth)
      puppet = puppet.with_lost(mouth)
      put_puppet(puppet)
      check_lists(asked, lost)
    }
  })
}
