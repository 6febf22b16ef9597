# Notes

## Open questions

- **Are children quiet once they have all exited?** No, since "an exited process never counts as
  quiet". A child's exit restarts the clock, after which the remaining children can be quiet. With
  none left, the wait goes on while their parent lives. Add `or children of P exited` to accept that.
- **Is a step a state or an event?** A state. `A then B` needs B to be true after A was met. What B
  did earlier earns nothing, but B needn't become true afresh, so `1 exited then 2 exited` is met
  even if 2 went first. To demand the order, write `1 exited and 2 running then 2 exited`.
- **Is a file that doesn't exist closed?** Not until it has been seen, so that a mistyped path can't
  release a script.

## Rules that must always hold

1. My script is never released unless the condition was really met, and it is released at the first
   sample that meets it.
2. "For 10s" means ten unbroken seconds: a contrary or missing sample restarts the clock.
3. A step of a sequence counts only after the step before it was met.
4. An exited process never counts as quiet, and a new process with its ID is never mistaken for it.
5. A wait that has become impossible ends at once, and one that could still succeed is never given
   up before its deadline.
6. When a wait fails, I'm told which condition is unmet, and why.
