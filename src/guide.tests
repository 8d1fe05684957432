import system { FakeDisk }
import server/scenarios
import ./app { App }
import ./machine { on_new_machine, shows, start }
import ./player { Player }
import ./record { Record }
import ./store { first_file }

test "a first sitting with no number begins at the guide" with scenarios {
  on_new_machine(() => { expect shows(start(""), "", "Long ago") })
}

test "the guide opens by itself on slab 1, until some slab has a linked print or a star"
    with store {
  var app = App.new(each(1, 3))
  app.act(:arrive_later(1))
  expect App.new(1).is_guide_open and not App.new(2).is_guide_open
  app.act(:link(:last))
  expect not App.new(1).is_guide_open
  app.act(:start_over)
  expect App.new(1).is_guide_open
  starred = Record { ..app.game().to_record(Clock.now()), has_star: true }
  _ = store.save(starred, app.game().tracing.slab, :any_trails)
  expect not App.new(1).is_guide_open
}

test "the guide doesn't hide that slab 1 couldn't be brought back" with store {
  Fs.files[first_file] = []
  app = App.new(1)
  expect app.game().notice == :lost(:damaged) and not app.is_guide_open
}

test "the guide is open at the first slab, and the key that closes it does nothing else" {
  var player = Player.start(FakeDisk.new(), 1)
  expect player.press("").text().contains("Long ago")
  expect player.press(" ").runs() == Player.new(1).press("").runs()
  expect player.press("?").text().contains("Long ago")
    and not Player.start(FakeDisk.new(), 2).app.is_guide_open
}

test "the guide names c and l" {
  var player = Player.new(1)
  line = player.press("?").text().lines().first_where(it => it.starts_with(" c ")) else ""
  expect line.contains("start the slab over") and line.contains(" l    the shelf")
}

test "the guide names f" {
  var player = Player.new(1)
  expect player.press("?").text().lines()[21].words().list()[..4] == ["f", "follow", "the", "gait"]
}
