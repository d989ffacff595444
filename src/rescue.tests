// Whatever happens to the puzzle's file, and however the editor ends, no work is lost and no other
// file is touched.
import server/scenarios {
  becomes_true, main_host, power_loss, remove_file, set_disk_fault, write_file,
}
import ./hosted { has_answered, open_editor, screen }
import ./main
import ./puzzle_file

type Event = type_a_letter | save | save_to_full_disk | file_is_changed | file_is_deleted
type Events = List<Event> where it.size <= 6

type End = hang_up | terminate | end_input | quit_unsaved

const rescue_names: List<Text> = [
  "p.json.rescue", "p.json.rescue2", "p.json.rescue3", "p.json.rescue4",
]

// What the disk should hold: a puzzle's solution, or the text of any other file.
type Model {
  files: Map<Text, Text>,
  solution: Text = "re",
  last_saved: Text = "re",
  has_failed: Bool = false,
}

fn Model.is_unsaved(self) -> Bool { @has_failed or @solution != @last_saved }

fn Model.save(edit self) {
  @has_failed = @files.get("p.json") != @last_saved
  if @has_failed { return }
  @files["p.json"] = @solution
  @last_saved = @solution
}

fn files_on_disk() -> Map<Text, Text> {
  var files = Map<Text, Text>()
  main_host().edit_disk(disk => {
    for name, bytes in disk.files {
      files[name] = puzzle_file.decode(bytes).solution().text() catch _ { bytes.utf8_lossy() }
    }
  })

  files
}

fn press_save(app: scenarios.HostProcess) {
  // The first key clears the answer to an earlier save.
  app.type_text("\x05")
  expect becomes_true(5s, () => not has_answered(app))
  app.type_text("\x13")
  expect becomes_true(5s, () => has_answered(app))
}

test "work that couldn't be saved is under the first free name, and nothing else changes" (
  events: Events,
  end: End,
  is_taken: [Bool; 3],
) with scenarios {
  scenarios.run(main.main, autostart: false, () => {
    var model = Model { files: Map.of_pairs([("p.json", "re")]) }
    write_file("p.json", `{"pictures":"re","solution":"re","added_limit":4}`)
    for index, name in rescue_names[..3] {
      if not is_taken[index] { continue }

      // An empty file takes its name too.
      model.files[name] = "x".repeat(index)
      write_file(name, "x".repeat(index))
    }

    app = open_editor()
    for event in events {
      match event {
        :type_a_letter => {
          model.solution.add("a")
          app.type_text("a")
          expect becomes_true(5s, () => screen(app).contains("Solution  {model.solution} "))
        }
        :save => {
          model.save()
          press_save(app)
        }
        :save_to_full_disk => {
          model.has_failed = true
          set_disk_fault(:full, optional: true)
          press_save(app)
          set_disk_fault(:ok)
        }
        :file_is_changed => {
          model.files["p.json"] = "shopping list"
          write_file("p.json", "shopping list")
        }
        :file_is_deleted => {
          _ = model.files.swap_remove("p.json")
          remove_file("p.json")
        }
      }
    }

    match end {
      :hang_up => app.signal(:hup)
      :terminate => app.signal(:term)
      :end_input => app.close_input()
      :quit_unsaved => app.type_text(if model.is_unsaved() { "\x11n" } else { "\x11" })
    }

    expect app.wait_for_exit(5s) is not none
    if end is not :quit_unsaved and model.is_unsaved() { model.save() }
    if model.has_failed {
      name = rescue_names.first_where(name => not model.files.has(name)) else panic("one is free")
      model.files[name] = model.solution
    }

    power_loss()
    expect files_on_disk() == model.files
  })
}
