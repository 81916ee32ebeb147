Statement = Statement { span: Span(0, 9), line: 1, comment: None, value: Number(7) }
Statement = Statement {
  span: Span(10, 31),
  line: 2,
  comment: Some("the total"),
  value: Add(Number(1), Add(Number(2), Number(3))),
}
Statement = Statement { span: Span(32, 40), line: 3, comment: None, value: Add(Number(4), Number(5)) }
Expr = Matrix { cells: [1.0, 0.0, 0.0, 0.0, 1.0, 0.0, 0.0, 0.0, 1.0], is_inverted: false }
