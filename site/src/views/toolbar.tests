import json
import test_tabs { BrowserTab, open_tab }
import ../rules/job { Job, Opening }
import ../rules/length { inch }
import ./helpers { enter, shutters, start_with, totals }

with test_tabs

test "switching units rounds the safe way, and switching back loses nothing" {
  tab = open_tab("/")
  fields = ["Width of A", "Overlap", "Fastener spacing", "Sheet width", "Blade width"]
  tab.click("Metric")
  expect fields.map(field => tab.value(field)) == ["91.5", "10.2", "30.4", "121.9", "0.4"]
  expect totals(tab)[3] == "20 kg"
  tab.click("Inches")
  expect fields.map(field => tab.value(field)) == ["36", "4", "12", "48", "1/8"]
}

test "switching units doesn't split a panel that exactly fits a sheet" {
  tab = open_tab("/")
  start_with(tab, "40", "88")
  tab.click("Metric")
  expect shutters(tab) == "A1" and totals(tab)[..2] == ["1", "1"]
  expect tab.is_visible("A1, 121.9 × 243.8 cm") and tab.is_visible("Use this sheet whole.")
}

test "a removal and an entry can be undone and redone" {
  tab = open_tab("/")
  expect tab.is_disabled("Undo")
  enter(tab, "Width of A", "20")
  tab.click("Remove A")
  tab.click("Undo")
  expect tab.value("Width of A") == "20"
  tab.click("Undo")
  expect tab.value("Width of A") == "36" and tab.is_disabled("Undo")
  tab.click("Redo")
  tab.click("Redo")
  expect shutters(tab) == "B1 B2 B3 C1 C2 D1a D1b" and tab.is_disabled("Redo")
}

test "Undo can't erase what another tab did" {
  tab = open_tab("/")
  tab.click("Remove A")
  open_tab("/").click("Remove B")
  expect shutters(tab) == "C1 C2 D1a D1b" and tab.is_disabled("Undo")
}

test "Undo and Redo can't erase a save that this tab hasn't heard of yet" {
  tab = open_tab("/")
  tab.click("Remove A")
  tab.click("Remove B")
  tab.click("Undo")
  theirs = `{"openings":[{"id":7,"width":500000000,"height":500000000}]}`
  tab.store(:local, "shutter-job", theirs, is_heard: false)
  tab.click(each("Undo", "Redo"))
  expect tab.stored(:local, "shutter-job") == theirs and shutters(tab) == "H1"
  expect tab.is_disabled("Undo") and tab.is_disabled("Redo")
}

test "Undo and Redo still work when nothing can be saved" {
  tab = open_tab("/")
  tab.click("Remove A")
  tab.set_storage_full(true)
  for control in ["Remove B", "Remove C", "Undo", "Undo", "Redo"] { tab.click(control) }
  expect shutters(tab) == "C1 C2 D1a D1b"
}

fn saved_job(tab: BrowserTab) -> Job {
  json.decode<Job>(tab.stored(:local, "shutter-job") else panic("nothing is saved"))
}

type Step = undo | redo | add | switch_units | set_overlap | heard_save | unheard_save

// Opening a tab is slow, so one session has each step follow each other one.
test "whatever this tab does, it keeps the openings that another has added" {
  set_time_limit(5m)
  tab = open_tab("/")
  tab.click("Remove all")
  var theirs = List<Opening>()
  for first in Step.all {
    for second in Step.all {
      // The first three leave something to undo, and something to redo.
      for step in [Step.switch_units, :switch_units, :undo, first, second] {
        job = saved_job(tab)
        match step {
          :undo => if tab.is_enabled("Undo") { tab.click("Undo") }
          :redo => if tab.is_enabled("Redo") { tab.click("Redo") }
          :add => tab.click("Add a window or door")
          :switch_units => tab.click(if job.units == :inches { "Metric" } else { "Inches" })
          :set_overlap =>
            enter(tab, "Overlap", if job.overlap == 4 * inch { "5 in" } else { "4 in" })
          :heard_save | :unheard_save => {
            var added = job
            _ = added.add_opening()
            theirs.push(added.openings[added.openings.size - 1])
            tab.store(:local, "shutter-job", json.encode(added), is_heard: step == :heard_save)
          }
        }

        kept = saved_job(tab).openings
        expect theirs.all(opening => kept.has(opening))
      }
    }
  }
}
