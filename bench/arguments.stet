// The command line of a benchmark that has several shapes of log: SHAPE SIZE [REACH].
import compaction { Reach, any_distance }

// Returns none if the arguments are wrong.
pub fn arguments<Shape: Owned>(shape_named: fn(Str) -> Shape?) -> (Shape, Size, Reach)? {
  args = Env.args().map(arg => "{arg}")
  reach = if args.get(2) is some(word) { try word.to_int() } else { any_distance }
  size = try (try args.get(1)).to_int()
  (try shape_named(try args.get(0)), try Size.of(size), try Reach.of(reach))
}
