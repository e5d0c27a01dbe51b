import sim
import system { FakeDisk }
import tasks
import ./helpers { app_with_set, new_app, play, week_3, with_line }

with Fs, Disk, FileInfo, FileControl = FakeDisk.new()

fn store_for(name: Str) -> Store { Store.new("results", name) else panic("that's a name") }

fn reports(run_id: Str, keys: Str) -> List<Report> {
  var app = new_app(run_id)
  play(edit app, "Copy a value", keys)
  app.progress.reports
}

test "what's saved is loaded, and summarized for the tutor" {
  store = store_for("Amina")
  expect store.load() == Progress {}
  store.save(reports("one", "1 3 3 "))
  expect store.load().reports == reports("one", "1 3 3 ")
  expect io.read_text("results/amina.txt") == summary.text("Amina", store.load())
}

test "saving an attempt again updates it, and keeps the others" {
  store = store_for("Amina")
  store.save(reports("one", "1 3 3 "))
  store.save(reports("two", "e "))
  store.save(reports("one", "1 3 3 e "))
  expect store.load().reports == reports("one", "1 3 3 e ") + reports("two", "e ")
}

test "a name finds its files however it's capitalized or spaced, and nobody else's" {
  store_for("Wanjikũ Ng'ang'a").save(reports("one", "e "))
  expect store_for("  WANJIKU\u{303}  ng'ang'a").load().reports.size == 1
  expect store_for("Wanjikũ").load().reports.is_empty()
}

test "any kind of space in a name is a plain one" {
  space = each("\t", "\u{a0}", "\u{202f}", "\u{3000}")
  store_for("Amina Otieno").save(reports("one", "e "))
  expect store_for("Amina{space}Otieno").load().reports.size == 1
  expect store_for("{space}Amina {space}Otieno").student == "Amina Otieno"
}

test "what isn't a name is refused" {
  expect Store.new("results", each("", " ", "..", "../a", "a/b", "a_b", "a\x1b[2J", "-a")) is none
}

test "a damaged file, or a newer version's, is left as it is" {
  contents = each("", `{"reports":[`, `{"reports":[],"grade":1}`)
  io.make_folders("results")
  io.save("results/amina.json", contents)
  expect store_for("Amina").save(reports("one", "e ")) fails json.Error { .. }
  expect io.read_text("results/amina.json") == contents
}

test "copies that save at the same time keep each other's attempts" {
  saved = simulate(() => tasks.map(["one", "two", "three"], run_id => {
    store_for("Amina").save(reports(run_id, "e ")) catch _ { return none }
    some(reports(run_id, "e ")[0])
  }))

  kept = store_for("Amina").load().reports
  for outcome in saved {
    if outcome is some(report) { expect kept.has(report) }
  }
}

test "a crash, a failing disk or a power cut loses no earlier attempt" {
  store = store_for("Amina")
  earlier = reports("one", "e ")
  store.save(earlier)
  is_saved = simulate(() => sim.with_crashes(() => {
    store.save(reports("two", "1 3 3 ")) catch _ { return false }
    true
  }))

  Disk.restart(Sim.below(9))

  kept = store.load()
  if kept.reports == earlier {
    expect not is_saved
  } else {
    expect kept.reports == earlier + reports("two", "1 3 3 ")
  }

  on_disk = io.read_text("results/amina.txt")
  if on_disk != summary.text("Amina", kept) {
    expect not is_saved and on_disk == summary.text("Amina", Progress { reports: earlier })
  }
}

test "a copy that's still running doesn't undo a later opening, but puts back a set that has gone" {
  store = store_for("Amina")
  var older = app_with_set(week_3)
  newer = app_with_set(with_line(week_3, 12, "y = x"))
  store.save([], older.opening)
  older.mark_saved()
  store.save([], newer.opening)
  store.save([], older.opening)
  expect store.load() == newer.progress

  io.remove_tree("results")
  store.save([], older.opening)
  expect store.load() == older.progress
}

test "copies that save different sets at the same time keep each other's sets and attempts" {
  saved = simulate(() => tasks.map(["A", "B", "C"], name => {
    var app = app_with_set(with_line(week_3, 1, "set {name}"))
    app.run_id = name
    play(edit app, "Doubling", "e ")
    store_for("Amina").save(app.progress.reports, app.opening) catch _ { return none }
    some(app.progress)
  }))

  kept = store_for("Amina").load()
  for outcome in saved {
    own = outcome else continue
    expect kept.reports.has(own.reports[0])
    expect own.sets.all((name, exercises) => kept.sets.get(name) == exercises)
  }
}
