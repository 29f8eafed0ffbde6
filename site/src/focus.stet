// What the manager is looking at.
import ./sim/catalog { Title }

pub table Panel | label: Str {
  plan          | "Plan"
  line          | "Line"
}

pub var panel = Panel.plan
pub var title = Title.emma

// The map dims every other title while this one's line is open.
pub live spotlight: Title? = if @panel == :line { @title } else { none }

pub fn open(chosen: Panel) { @panel = chosen }

pub fn show_line(chosen: Title) { (@panel, @title) = (:line, chosen) }

pub fn toggle_line(chosen: Title) {
  if @spotlight == chosen { open(:plan) } else { show_line(chosen) }
}
