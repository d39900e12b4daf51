// What the user allows a run.
//
// Five numbers say how many arrangements may be kept. The user chooses the first two.
//
//     keep            The most that any step may keep: --keep, or a ladder's last rung.
//     rung            The most that a step may keep for now, on a ladder.
//     max_kept        The most that the first table has room for, which is never above `keep`. It's
//                     fixed at the start, in layout.stet.
//     thought_to_fit  How many the second table seems to have room for the sums of, which is never
//                     above `max_kept`. It's found by trial, in stepper.stet.
//     quota           How many a step tries to keep: the lower of `rung` and `thought_to_fit`.
import ./ranking { Count }

pub data Limits { memory_bytes: Int, keep: Count? = none, first_rung: Count? = none }

pub fn Limits.with_memory(self, memory_bytes: Int) -> Limits { Limits { ..self, memory_bytes } }

// Whether the first step may keep this many, if there's room for them.
pub fn Limits.allow_keeping(self, count: Int) -> Bool {
  count <= (@keep else count) and count <= (@first_rung else count)
}
