// The dialog that's open over the game, if there is one.
import ./listing

pub type Dialog = ponds | help

pub var shown: Dialog? = none

pub fn show(dialog: Dialog) {
  if dialog == :ponds { listing.refresh() }
  @shown = dialog
}

pub fn close() { @shown = none }
