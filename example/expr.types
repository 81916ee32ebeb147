struct Statement {
  inline span: Span,
  line: Box<u32>,
  comment: Option<String>,
  value: Expr,
}

struct Span(u32, u32);

enum Expr {
  Number(i64),
  Add(Expr, Expr),
  Matrix { cells: [f64; 9], is_inverted: bool },
}
