// Opening a saved copy. ../../views/backup.stet reads and writes the file.
part of home

// Goes back to a saved copy. The cuts that were logged since still happened.
pub fn Home.open_copy(edit self, saved: Home) {
  claim every cut in old @cuts { is_kept(cut, @cuts, saved.cuts) }
  claim every cut in saved.cuts { is_kept(cut, @cuts, old @cuts) }
  claim every cut in @cuts { is_among(cut, old @cuts) or is_among(cut, saved.cuts) }
  claim identical(self, Home { ..saved, cuts: @cuts })

  self = Home { ..saved, cuts: power.merged(@cuts, saved.cuts) }
}
