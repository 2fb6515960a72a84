// When the railway in play is saved. What a save does is in session.stet.
part of app

// With the time that a timer may be late, this is still under five seconds.
const time_between_saves = 4s

task save_often {
  restart on @session.world.orders_given,
    @session.world.game.pace,
    @session.world.game.has_engineer,
    @session.world.game.railway.trains.map(train => train.is_called_home),
    @stands_still

  loop {
    save_unless_hidden_and_saved()
    await sleep(time_between_saves)
  }
}

task save_on_leaving {
  document.on_visibilitychange(_ => @session.save())
  window.on_pagehide(_ => save_unless_hidden_and_saved())
  window.on_beforeunload(event => {
    save_unless_hidden_and_saved()
    if @session.standing.has_unsaved_play { event.prevent_default() }
  })

  await until false
}

// A hidden tab has been saved already, and saving it again would make its railway the last played.
fn save_unless_hidden_and_saved() {
  if Window.is_visible() or @session.standing != :saved { @session.save() }
}
