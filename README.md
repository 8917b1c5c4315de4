# One Wedding Slideshow

A cooperative game on a TCP server, as SPEC.md describes.
