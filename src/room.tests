import sim

test "a shake that panics is undone, and the shaking goes on" {
  sim.allow_panics(4)  // those of the 17th to the 20th second
  with Shared = new(1) {
    // The 17th shake spills, and then can't count that line of news.
    shared_state.change(Shared, (room, _) => room.hall.news_count = Int.max_value())
    tasks.cancel_when(
      () => {
        _ = tasks.sleep(20.5s)
        expect shared_state.read(Shared, room => room.workshop.now) == 16
        shared_state.change(Shared, (room, _) => room.hall.news_count = 0)
        _ = tasks.sleep(3s)
        expect shared_state.read(Shared, room => room.workshop.now) == 19
      },
      () => keep_shaking(1s),
    )
  }
}
