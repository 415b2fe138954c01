// The sheet that's being worked on.
import ../lessons/examples

pub var sheet = examples.two_triangles()
