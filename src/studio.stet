// The stored data, and the edits that clients can make to it. An edit runs on a draft, which is
// discarded if the edit is refused. studio_rules has the rules that every edit has to keep.
part studio_rules, specs/studio, proofs/studio

import server/saved_state { Tx }
import server/store
import ./charts { find_clash, Fixed, Fixing, Scene, SwapMs }
import ./dialogue { Dialogue, Frame, LeadFrames }
import ./poses { pose_of, share_pose, Span, Steps, steps_until }
import ./puppets { Name, Puppet }
import ./refusals { refuse }

const max_puppets = 1_000
const max_shots = 10_000
const max_total_frames = 1_000_000  // Over 11 hours, at 24 frames a second.

// Goes up with each edit that could change a shot's chart. No two shots ever share one.
pub type Revision = Int

pub data Shot { puppet: Name, swap_ms: SwapMs, revision: Revision, lead: LeadFrames = 0 }

pub data Placement { frame: Frame, mouth: Name }

// A shot is spread over four tables, so that shooting a frame writes only a few bytes.
pub type Studio {
  pub readonly puppets: store.Table<Name, Puppet> = store.Table(),
  pub readonly shots: store.Table<Name, Shot> = store.Table(),
  dialogues: store.Table<Name, Dialogue> = store.Table(),
  fixed: store.Table<(Name, Frame), Fixed> = store.Table(),
  steps: store.Table<Name, Steps> = store.Table(),  // A shot with no row here has no steps.
  total_frames: Int = 0,
  pub readonly last_revision: Revision = 0,
}

pub Studio is store.Tables

pub const database = saved_state.Database<Studio>.new()

pub fn Studio.new() -> Studio { Studio {} }

// ## Reading

pub fn Studio.shot(self, name: Name) -> Shot { @shots.get(name) else refuse_unknown_shot(name) }

fn Studio.shots_of(self, puppet: Name) -> List<Name> {
  claim every name: Name { result.has(name) == (@shots.row(name)?.puppet == puppet) }

  var names = List<Name>()
  for row in @shots.all() {
    if row.value().puppet == puppet { names.push(row.key()) }
  }

  names
}

fn Studio.dialogue(self, shot: Name) -> Dialogue {
  @dialogues.get(shot) else panic("every shot has a dialogue")
}

// This doesn't copy the dialogue, so that a large shot can still be removed when memory is full.
fn Studio.frames_of(self, shot: Name) -> Frame {
  @dialogues.read(shot, dialogue => dialogue.frames) else panic("every shot has a dialogue")
}

fn Studio.steps_of(self, shot: Name) -> Steps { @steps.get(shot) else [] }

fn Studio.fixed_frames(self, shot: Name) -> Map<Frame, Fixed> {
  claim every frame: Frame { result.get(frame) == @fixed.row((shot, frame)) }

  var fixed = Map<Frame, Fixed>()
  rows = @fixed.all().under(shot).to_list()
  prove every row in rows { row.0.0 == shot and @fixed.row((shot, row.0.1)) == row.1 }
  prove every frame: Frame {
    if @fixed.row((shot, frame)) is not none {
      any row in rows { row.0.1 == frame }
    }
  }

  for done, (key, fix) in rows {
    invariant every frame, found in fixed { @fixed.row((shot, frame)) == found }
    invariant every row in rows[..done] { fixed.has(row.0.1) }

    fixed[key.1] = fix
  }

  fixed
}

pub fn Studio.scene(self, name: Name) -> Scene {
  // A shot is planned from just what's stored for it.
  claim @shots.row(name) is some(stored)
    and result.swap_ms == stored.swap_ms
    and result.lead == stored.lead
    and @puppets.row(stored.puppet) == result.puppet
  claim @dialogues.row(name) == result.dialogue
  claim result.steps == (@steps.row(name) else [])
  claim every frame: Frame { result.fixed.get(frame) == @fixed.row((name, frame)) }

  shot = @shots.get(name) else panic("only a shot that exists is planned")
  Scene {
    puppet: @puppets.get(shot.puppet) else panic("every shot has a puppet"),
    dialogue: @dialogue(name),
    swap_ms: shot.swap_ms,
    fixed: @fixed_frames(name),
    steps: @steps_of(name),
    lead: shot.lead,
  }
}

// ## Puppets and shots

// Adds a puppet, or replaces its mouths.
pub fn Studio.put_puppet(edit self, name: Name, puppet: Puppet) {
  claim if succeeds { @puppets.row(name) == puppet }

  if @puppets.get(name) == some(puppet) { return }
  if not @puppets.has(name) and @puppets.size() >= max_puppets {
    refuse(:full, "the server has room for {max_puppets} puppets")
  }

  shots = @shots_of(name)
  kept = puppet.positions()
  if @puppets.get(name) is some(previous)
      and not previous.mouths.all(mouth => kept.has(mouth.name)) {
    for done, shot in shots {
      invariant every earlier in shots[..done] {
        every frame: Frame {
          if @fixed.row((earlier, frame)) is some(fix) { puppet.owns(fix.mouth) }
        }
      }

      @check_fixed_frames_survive(shot, (_, fix) => kept.has(fix.mouth))
    }
  }

  @puppets.put(name, puppet)
  for done, shot in shots {
    invariant every other: Name {
      shots.has(other) or @shots.row(other) == (old @shots).row(other)
    }

    invariant every earlier in shots[..done] {
      @shots.row(earlier) is some(row) and old @last_revision < row.revision <= @last_revision
    }

    invariant every other: Name { @shots.row(other)?.puppet == (old @shots).row(other)?.puppet }

    _ = @revise(shot)
  }
}

// Adds a shot, or replaces its dialogue and settings.
pub fn Studio.put_shot(
  edit self,
  name: Name,
  puppet: Name,
  swap_ms: SwapMs,
  dialogue: Dialogue,
  lead: LeadFrames = 0,
) -> Revision {
  claim if succeeds {
    @shots.row(name) == Shot { puppet, swap_ms, revision: result, lead }
      and @dialogues.row(name) == dialogue
  }

  // Whatever the lead, no pinned or shot frame moves.
  claim identical(@fixed, old @fixed)

  // It keeps just the steps that are within the shot.
  claim if succeeds and (old self).has_steps_within_shots() {
    every step: poses.Step {
      @steps_of(name).has(step)
        == ((old self).steps_of(name).has(step) and step.frame <= dialogue.frames)
    }
  }

  @check_puppet(puppet)
  if @shots.get(name) is some(shot) {
    old_dialogue = @dialogue(name)
    if shot.puppet == puppet
        and shot.swap_ms == swap_ms
        and shot.lead == lead
        and old_dialogue == dialogue {
      return shot.revision
    }

    // With another puppet or frame rate, a fixed frame would be a different picture or moment.
    is_same_take = shot.puppet == puppet and old_dialogue.fps == dialogue.fps
    @check_fixed_frames_survive(name, (frame, _) => is_same_take and frame <= dialogue.frames)
    @total_frames -= old_dialogue.frames
  } else if @shots.size() >= max_shots {
    refuse(:full, "the server has room for {max_shots} shots")
  }

  @total_frames += dialogue.frames
  if @total_frames > max_total_frames {
    refuse(:full, "the server has room for {max_total_frames} frames in all")
  }

  @shots.put(name, Shot { puppet, swap_ms, revision: 0, lead })
  @dialogues.put(name, dialogue)
  if @steps.get(name) is some(steps) { @steps.put(name, steps_until(steps, dialogue.frames)) }
  @revise(name)
}

// Replaces a shot's steps.
pub fn Studio.put_steps(edit self, name: Name, steps: Steps) -> Revision {
  claim if succeeds {
    @steps_of(name) == steps and @shots.row(name)?.revision == result
  }

  shot = @shot(name)
  if @steps_of(name) == steps { return shot.revision }
  if steps.last() is some(last) { check_frame(name, last.frame, @frames_of(name)) }
  if find_clash(steps, @fixed_frames(name)) is some((frame, fix)) {
    refuse_to_share(name, frame, fix)
  }

  @steps.put(name, steps)
  @revise(name)
}

pub fn Studio.remove_puppet(edit self, name: Name) {
  @check_puppet(name)
  if @shots_of(name).first() is some(shot) { refuse(:puppet_in_use, "{name} is in {shot}") }
  @puppets.remove(name)
}

pub fn Studio.remove_shot(edit self, name: Name) {
  @check_shot(name)
  @check_no_fixed_frames(name)
  @total_frames -= @frames_of(name)
  @shots.remove(name)
  @dialogues.remove(name)
  @steps.remove(name)
  @last_revision += 1  // This tells the planner.
}

// Every edit that could change a shot's chart ends with this.
fn Studio.revise(edit self, name: Name) -> Revision {
  @last_revision += 1
  @shots.put(name, Shot { ..@shot(name), revision: @last_revision })
  @last_revision
}

// ## Pinned and shot frames

// Pins frames, or records that they've been shot. A pinned frame can be shot with its own mouth.
pub fn Studio.fix_frames(edit self, name: Name, by: Fixing, placements: [Placement]) -> Revision {
  claim @has_kept_frames(old self, may_unpin: false)

  // It fixes each frame that it names, and no others. Only shooting marks a frame as shot.
  claim if succeeds {
    every placement in placements { @has_placed(old self, name, by, placement) }
  }

  claim every key: (Name, Frame) {
    @fixed.row(key) == (old @fixed).row(key)
      or (key.0 == name and any placement in placements { placement.frame == key.1 })
  }

  shot = @shot(name)
  mouths =
    @puppets.read(shot.puppet, puppet => puppet.positions()) else panic("every shot has a puppet")
  frames = @frames_of(name)
  steps = @steps_of(name)
  var has_changed = false
  for placement in placements {
    Placement { frame, mouth } = placement
    check_frame(name, frame, frames)
    if not mouths.has(mouth) {
      refuse(:no_such_mouth, "{shot.puppet} has no mouth named {mouth}")
    }

    if @fixed.get((name, frame)) is some(fix) {
      if fix.mouth != mouth { refuse_to_change(name, frame, fix) }
      if fix.by is :shot or by is :pinned { continue }
    }

    @check_pose(name, pose_of(steps, frames, frame), mouth)
    @fixed.put((name, frame), Fixed { mouth, by })
    has_changed = true
  }

  if has_changed { @revise(name) } else { shot.revision }
}

pub fn Studio.unpin(edit self, name: Name, to_unpin: [Frame]) -> Revision {
  claim @has_kept_frames(old self, may_unpin: true)

  // It frees the frames that it names, and no others.
  claim if succeeds {
    every key: (Name, Frame) {
      if key.0 == name and to_unpin.has(key.1) {
        @fixed.row(key) is none
      } else {
        @fixed.row(key) == (old @fixed).row(key)
      }
    }
  }

  shot = @shot(name)
  frames = @frames_of(name)
  var has_changed = false
  for frame in to_unpin {
    check_frame(name, frame, frames)
    fix = @fixed.get((name, frame)) else continue
    if fix.by is :shot { refuse_to_change(name, frame, fix) }
    @fixed.remove((name, frame))
    has_changed = true
  }

  if has_changed { @revise(name) } else { shot.revision }
}

// ## Checks, which refuse the call or else do nothing

fn Studio.check_puppet(self, name: Name) {
  if not @puppets.has(name) { refuse(:no_such_puppet, "there's no puppet named {name}") }
}

pub fn Studio.check_shot(self, name: Name) {
  if not @shots.has(name) { refuse_unknown_shot(name) }
}

fn check_frame(shot: Name, frame: Frame, frames: Frame) {
  if frame > frames {
    refuse(:no_such_frame, "{shot} ends at frame {frames}, before frame {frame}")
  }
}

// Refuses the edit if a frame of the pose is fixed with another mouth.
fn Studio.check_pose(self, shot: Name, pose: Span, mouth: Name) {
  claim succeeds == every frame in pose.first..pose.last + 1 {
    if @fixed.row((shot, frame)) is some(fix) { fix.mouth == mouth }
  }

  for frame in pose.first..pose.last + 1 {
    fix = @fixed.get((shot, frame)) else continue
    if fix.mouth != mouth { refuse_to_share(shot, frame, fix) }
  }
}

fn Studio.check_no_fixed_frames(self, shot: Name) {
  claim succeeds == every frame: Frame { @fixed.row((shot, frame)) is none }

  if @fixed.all().under(shot).first() is some(row) {
    refuse_to_change(shot, row.key().1, row.value())
  }
}

// Refuses the edit unless all of the shot's fixed frames survive it.
fn Studio.check_fixed_frames_survive(self, shot: Name, survives: pure fn(Frame, Fixed) -> Bool) {
  claim succeeds == every frame: Frame {
    if @fixed.row((shot, frame)) is some(fix) { survives(frame, fix) }
  }

  fixed = @fixed_frames(shot)
  for frame, fix in fixed {
    if not survives(frame, fix) { refuse_to_change(shot, frame, fix) }
  }

  prove every frame, fix in fixed { survives(frame, fix) }
}

fn refuse_unknown_shot(name: Name) -> never {
  refuse(:no_such_shot, "there's no shot named {name}")
}

fn refuse_to_share(shot: Name, frame: Frame, fix: Fixed) -> never {
  refuse_to_change(shot, frame, fix, detail: ", and a pose can't have two mouths")
}

fn refuse_to_change(shot: Name, frame: Frame, fix: Fixed, detail: Str = "") -> never {
  match fix.by {
    :pinned => refuse(:frame_pinned, "frame {frame} of {shot} is pinned to {fix.mouth}{detail}")
    :shot => refuse(:frame_shot, "frame {frame} of {shot} was shot with {fix.mouth}{detail}")
  }
}
