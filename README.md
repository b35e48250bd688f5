# One Long Turtle Drawing

A TCP server for a club drawing in which each child's pen commands start where the previous child's
end. SPEC.md describes it.
