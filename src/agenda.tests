import ./dialogue { Dialogue }
import ./plans { Plans }
import ./puppets { Mouth, Puppet }
import ./sessions { Sessions }

with Audience = Sessions(), Shelf = Plans()

type Take = s1 | s2 | s3 | s4
type Takes = List<Take> where it.size <= 4
type Place = Int where 0 <= it <= 2
type Event = put(Take) | remove(Take) | plan(Take) | ask(Takes) | cancel(Place) | look
type Events = List<Event> where it.size <= 60

type Call { id: Int, shots: List<Name> }

test "the first shot is always the awaited one that's due and was edited longest ago" (
  events: Events,
) {
  var agenda = Agenda(), studio = Studio.new(), calls = List<Call>()
  var due = List<Name>()  // In the order of their edits.
  session = Audience.new_session_id()
  studio.put_puppet("fox", Puppet { mouths: [Mouth { name: "a" }] })
  for at, event in Take.all.map(shot => Event.put(shot)) + events + [Event.look] {
    if event is :put(shot) | :remove(shot) | :plan(shot) { due.retain(name => name != shot.name) }
    match event {
      :put(shot) => {
        _ = studio.put_shot(shot.name, "fox", 50, Dialogue { fps: 24, frames: at + 1, sounds: [] })
        due.push(shot.name)
      }
      :remove(shot) => if studio.shots.has(shot.name) { studio.remove_shot(shot.name) }
      :plan(shot) => if studio.shots.get(shot.name) is some(row) {
        Shelf.keep(Due { shot: shot.name, revision: row.revision }, :failed)
      }
      :ask(takes) => {
        shots = takes.map(shot => Name(shot.name))
        Audience.add_call(session, at, :bring(shots))
        calls.push(Call { id: at, shots })
      }
      :cancel(place) => if place < calls.size {
        Audience.remove_call(session, try Audience.oldest_with_id(session, calls.remove(place).id))
      }
      :look => expect agenda.first_awaited(studio)?.shot
        == due.first_where(shot => calls.any(call => call.shots.has(shot)))
    }
  }

  Audience.leave(session)
  expect Audience.awaited() == [] and not Audience.has_calls(session)
}
