import ../rules/samples { named }

// Three of Ibis's 10 m pixels fit across a 30 m plot, and a picture is five plots wide.
expect picture_of(:plot, named("Ibis")).size == 15
expect picture_of(:plot, named("Marabou")).size == 1

test "a subject that's three pixels wide keeps its own color in the middle one" {
  dry_crop = Color { red: 226, green: 194, blue: 92 }
  expect picture_of(:plot, named("Ibis")).paths.get(dry_crop) is some(path)
    and path.contains("M7 7h")
  expect not picture_of(:plot, named("Marabou")).paths.has(dry_crop)
}

test "radar shows every landscape in gray" {
  picture = picture_of(Subject.all[each(0..Subject.all.size)], named("Nightjar"))
  expect picture.paths.all((color, _) => color.red == color.green and color.green == color.blue)
}
