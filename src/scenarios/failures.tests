// Crashes, a disk that's full or slow, and a full memory.
import runtime
import server/scenarios { checkpoint, set_disk_fault }
import ../main { with_server }
import ./helpers/arguments { amph, bring_args, fox, only, placing, Shot }
import ./helpers/client {
  call, call_line, chart_of, exchange, pin, put_puppet, restart_after_power_cut, set_up,
}
import ./helpers/replies { done, ids, is_refused, is_result, mouths_in }

with scenarios

test "whatever fails, frames are shot all together or not at all, and confirmed ones are kept" {
  with_server(() => {
    set_up(["s1"])
    reply = simulate(() => call("shoot", placing("s1", [(1, "shut"), (4, "wide")])))

    mouths = mouths_in(chart_of("s1", from: "after"))
    was_saved = mouths == "shut shut teeth wide"
    was_dropped = mouths == "wide shut teeth teeth"
    expect (was_saved and not is_refused(reply, "not_saved"))
      or (was_dropped and not is_result(reply))
  })
}

test "an edit that can't be saved is refused, and works once there's room" {
  with_server(() => {
    set_disk_fault(:full)
    expect is_refused(call("put_puppet", fox.args()), "not_saved")
    set_disk_fault(:ok)
    put_puppet(fox)
  })
}

test "a chart isn't held back while the edits that were sent after it are saved" {
  with_server(() => {
    set_up(["s1"])
    set_disk_fault(:slow(500ms))
    edits = ["s2", "s3", "s4"].map(name => {
      call_line(2, "put_shot", Shot { name, sounds: amph }.args())
    })

    since = checkpoint()
    expect ids(exchange("ann", [call_line(1, "chart", only("s1"))] + edits, 1)) == [1]
    expect checkpoint().at - since.at < 500
  })
}

test "charts are still planned while the disk is full" {
  with_server(() => {
    set_up(["s1"])
    set_disk_fault(:full)
    restart_after_power_cut()
    expect mouths_in(chart_of("s1")) == "wide shut teeth teeth"
    expect is_refused(call("remove_shot", only("s1")), "not_saved")  // The disk is still full.
  })
}

test "with memory full, what doesn't fit is refused, and shots can still be removed" {
  with_server(() => {
    set_up(["s1", "s2"])
    chart = chart_of("s1")
    runtime.simulate_memory_shortage(true)
    expect is_refused(call("put_shot", Shot { name: "s3", sounds: amph }.args()), "not_saved")
    expect chart_of("s1") == chart

    restart_after_power_cut()
    expect is_refused(chart_of("s1"), "internal_error")
    expect is_refused(call("bring", bring_args(["s1", "s2"])), "internal_error")
    expect call("remove_shot", only("s2")) == done
    expect call("list", "\{}").contains(`"shots":[{"shot":"s1","puppet":"fox","revision":1}]`)

    runtime.simulate_memory_shortage(false)
    pin("s1", [(1, "wide")])
    expect mouths_in(chart_of("s1")) == mouths_in(chart)
  })
}
