enum Slot {
  Empty,
  Used(u64),
}

struct Table(Vec<Slot>);
