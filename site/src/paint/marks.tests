import ../life/walking { Walker }

fn crowd() -> List<Ant> {
  List.filled_by(3, id => Ant { id, body: Walker(9), errand: :go_home, aside: vec2(F32(id), 0) })
}

fn Marks.places(self) -> List<Vec2> { @figures(crowd()).map(mark => mark.at) }

test "each ant's mark is where she's drawn, and lasts two seconds from her latest wave" {
  var marks = Marks()
  (first, second) = (crowd()[1].seen_at(), crowd()[2].seen_at())
  marks.add(1)
  marks.add(2)
  marks.pass(1)
  marks.add(2)
  marks.pass(0.75)
  expect marks.places() == [first, second]
  marks.pass(0.25)
  expect marks.places() == [second]
  marks.pass(1)
  expect marks.places().is_empty()
}
