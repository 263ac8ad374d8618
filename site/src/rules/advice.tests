import ./phrase { through }

test contour_of {
  through([18, 6], 1500)        => :fall
  through([16, 18, 6], 1500)    => :fall
  through([15, 18, 6], 1500)    => :rise_then_fall
  through([12, 12], 1500)       => none
  through([6, 18], 1500)        => none
  through([18, 6, 18], 1500)    => none
  through([18, 8, 16, 6], 1500) => none
}
