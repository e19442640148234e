# Notes

## Open questions about the spec
- SPEC.md says that programs are "built by calls". We read that as: a program is put together by
  calling a builder, and there's no assembly text to parse. It could also mean that programs are made
  of subroutine calls, so the instruction set has `call` and `return` too, and the depth sort uses them.

## Rules that must always hold
1. My program ends with the same registers and memory as it would on a plain interpreter, on every
   machine. Work down a wrongly guessed path leaves no trace in them, not even a fault.
2. No physical register is ever lost or handed out twice, even across a recovery.
3. Useful slots and charged stalls add up exactly to the slots available: width times cycles.
4. When a machine is starved of one part, the report blames that part.
5. Every machine that I'm allowed to describe finishes the program, however small it is.
6. A longer run takes no more memory, and several million cycles take seconds.
