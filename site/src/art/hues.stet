// Each depth of errand has a color, on the banner and in the ballad alike.

// The colors are dark enough to be read on parchment, and to carry white writing.
pub table Hue | color: Literal {
  heroic      | "#b93425"
  teal        | "#0f7672"
  plum        | "#8340a8"
  rust        | "#a85400"
  blue        | "#2a5fc1"
  moss        | "#47751a"
  berry       | "#b02a73"
}

// Only the heroic word is red. The other colors come round again.
pub fn hue_at(depth: Int) -> Hue {
  if depth == 0 { :heroic } else { Hue.all[1 + (depth - 1) % (Hue.all.size - 1)] }
}
