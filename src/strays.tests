import ./rendered_list { RenderedList }

test "strays' names are in byte order" {
  var rendered = RenderedList()
  for name in ["é", "a9", "Z", "a10", "a", "Z"] {
    rendered.add(name, none, Span { first: 1, last: 1 })
  }

  expect rendered.strays.layout().names == ["Z", "a", "a10", "a9", "é"]
}
