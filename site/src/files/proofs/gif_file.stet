part of gif_file

// Whether `new` has just the ink that a pass gains between two times.
spec fn is_the_rest(new: List<Point>?, pass: Pass, nib: Nib, after: Int, until: Int) -> Bool {
  every spot: Spot {
    has_written(pass, nib, until, spot)
      == (has_written(pass, nib, after, spot)
        or (new is some(line) and line_inks(line, Tip(nib), spot)))
  }
}

proof fn nothing_is_missed(pass: Pass, nib: Nib, after: Int, until: Int) {
  require after <= until
  claim is_the_rest(written_between(pass, after, until), pass, nib, after, until)
}
