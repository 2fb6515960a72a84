import page
import random

type Step = watch | save | reload | open | add | rename | delete | take_back | damage

const steps: List<Step> = [
  :watch, :watch, :watch, :save, :save, :save, :reload, :open, :open, :add, :add, :add, :rename,
  :delete, :take_back, :damage,
]

// Three tabs share a browser, and none hears of the others' work until it next saves. `owners` has
// the tab that opened each railway last, unless the browser was refusing to record that. Each
// stretch of watching lasts a different power of two, so a save's total says which of them it has.
// `owed` has the stretches that each session, by its token, had watched when it last tried to save.
data Desk {
  tabs: List<Session>,
  owners: Map<Text, Int?>,
  deleted: Set<Text> = Set(),
  owed: Map<Text, Int> = Map(),
  stretch: Int = 1,
}

fn stretches_in(text: Str) -> Int? { (try saves.read(text)).game.seconds.to_int() }

fn all_kept() -> Map<Text, Text> { Map.of(shelf.ids(), id => (id, shelf.text(id) else "")) }

fn Desk.take_step(edit self, at: Int, step: Step, chosen: Str) {
  edit tab = @tabs[at]
  match step {
    :watch => if @stretch < 1 << 48 and not tab.standing.has_stopped {
      tab.world.game.pace = :paused
      tab.world.game.advance(F64(@stretch))
      @stretch *= 2
    }
    :save => {
      @owed[tab.token] = tab.world.game.seconds.to_int_clamped()
      tab.save()
    }
    :reload => {
      tab.save()
      tab = Session()
    }
    :open => expect tab.switch_to(chosen) or stretches_in(all_kept()[chosen]) is none
    :add => expect tab.add(none, Game.on_empty_prairie()) or shelf.ids().size == 8
    :rename => _ = tab.rename(chosen, "Renamed")
    :delete => if shelf.ids().size > 1 and tab.delete(chosen) { @deleted.add(chosen) }
    :take_back => if tab.standing.is_taken() { tab.take_back() }
    :damage => _ = shelf.store(chosen, "[{@stretch}")
  }
}

fn Desk.check_step(edit self, at: Int, step: Step, choice: Int, is_full: Bool) {
  (before, played, token) = (all_kept(), copy @tabs[at].id, copy @tabs[at].token)
  @take_step(at, step, before.keys()[choice % before.size])
  if step == :damage { return }

  (after, tab) = (all_kept(), copy @tabs[at])
  expect after.size <= 8 and not after.any((id, _) => @deleted.has(id))
  for id, text in before {
    if @deleted.has(id) { continue }
    now = after.get(id) else panic("a railway was lost")
    if now == text { continue }
    earlier = stretches_in(text) else panic("a damaged railway was overwritten")
    later = stretches_in(now) else panic("a save can't be read")
    expect id == played and (earlier & later) == earlier and (@owners[id] else at) == at
  }

  // Play that couldn't be saved is known to be unsaved, whatever else has happened since.
  if not @deleted.has(tab.id) and @owed.get(tab.token) is some(owed) {
    stored = stretches_in(tab.kept else "") else 0
    expect (stored & owed) == owed or tab.standing.has_unsaved_play
  }

  if tab.token != token {
    @owners[tab.id] = if is_full { none } else { at }
  }

  // A tab that has its railway to itself does get it saved.
  is_readable = stretches_in(before.get(tab.id) else "") is not none
  if step == :save and @owners[tab.id] == at and is_readable and not is_full {
    expect tab.standing == :saved and after[tab.id] == tab.text()
  }
}

test "whatever three tabs do, no kept railway is lost, set back or brought back" (seed: u32) {
  set_time_limit(5m)
  var browser = page.FakeStorage.new(), dice = random.new(seed)
  var desk = Desk { tabs: [], owners: Map() }
  with Storage = edit browser { desk.tabs = List.filled_by(3, _ => Session()) }
  desk.owners[desk.tabs[2].id] = 2
  for _ in 0..120 {
    is_full = if browser.is_full { dice.below(3) > 0 } else { dice.below(12) == 0 }
    browser.is_full = is_full
    with Storage = edit browser {
      desk.check_step(dice.below(3), steps[dice.below(steps.size)], dice.below(840), is_full)
    }
  }
}
