// What the manager is looking at.
import ./rules/requests { is_outside }
import ./sim/catalog { Title }

pub table Panel | label: Str {
  plan          | "Plan"
  line          | "Line"
  clubs         | "Clubs"
  log           | "Log"
}

pub var panel = Panel.plan
pub var title = Title.emma

// One copy, whose own story is in the log.
pub var followed: (Title, Int)? = none

// The map dims every other title while this one's line is open.
pub live spotlight: Title? = if @panel == :line { @title } else { none }

pub fn open(chosen: Panel) { @panel = chosen }

pub fn show_line(chosen: Title) { (@panel, @title) = (:line, chosen) }

pub fn toggle_line(chosen: Title) {
  if @spotlight == chosen { open(:plan) } else { show_line(chosen) }
}

pub fn follow(its_title: Title, item: Int) { (@panel, @followed) = (:log, (its_title, item)) }

pub fn stop_following() { @followed = none }

// A county that starts over borrows afresh, so an outside copy's number would be another's.
pub fn forget_outside_copy() {
  if @followed is some((_, item)) and is_outside(item) { stop_following() }
}
