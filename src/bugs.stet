// Panics at a point that only a bug could lead to. Unlike `panic`, a claim can name it, and
// `Aisle.run` and `Aisle.finish_move` are proved never to call it in a valid aisle.
pub fn impossible(why: Literal) -> never { panic(why) }
