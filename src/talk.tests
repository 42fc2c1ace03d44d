import system { FakeDisk }
import server/saved_state

with Fs, Disk, FileInfo, FileControl = FakeDisk.new()

test "a connection that has outlasted its family hears no news of the next one with that name" {
  with saved_state.Store = database.open_in("data") {
    change((state, rng, now) => {
      state.found("reed", "new", now, 1h, edit rng)
      state.world.tell("reed", "a private matter")
    })

    key = each("old", "new")
    login = Login { family: "reed", key }
    var session = Session { keep: 1h, login }
    expect session.catch_up(login) is some(news)
      and news.contains("a private matter") == (key == "new")
    expect (session.login is none) == (key == "old")
  }
}

test "a player whose family has gone is told why, whatever became of an earlier one of that name" {
  with saved_state.Store = database.open_in("data") {
    change((state, _, _) => state.world.retire_birds("reed"))
    login = Login { family: "reed", key: "key" }
    var session = Session { keep: 1h }
    session.sign_in(login)

    (retired, reason) = each(("reed", "left the flyway"), ("moss", "has died out"))
    change((state, _, _) => state.world.retire_birds(retired))
    expect session.catch_up(login) is some(news) and news.contains(reason)
  }
}
