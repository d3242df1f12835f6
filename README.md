# Kitchen Layout Check

Judges a custom kitchen plan before any wood is cut, and marks it sound, awkward or unbuildable.
