# Notes

## Open questions
- **Is the noise along a route added into one total?** We add up the crews at each section that the mourners pass, and hold each section to the limit by itself. One total would make a long route stricter than a short one. The whole route and the grave are kept quiet for the whole service, since nobody tells the broker where the procession is.
- **Does a crew that loses its connection still count?** We say yes, since its mower doesn't stop when its phone does. It counts until it signs off or the office removes it.
- **Which services must a suggested move respect?** We take those that are current, and those that will become current before the last of them ends. With every future booking, there would be nowhere left to suggest.

## Rules that must always hold
1. During a service, the crews left working are never, together, louder than its limit at the grave or anywhere on its route.
2. A crew is released only when no current service needs its silence.
3. A suggested move never pushes a service over its limit, even if every crew takes its suggestion at once.
4. A crew hears about a service only if its machines would be heard there, and then it always does.
5. The loudest crews are asked to pause first, and nobody is kept idle who could work within every limit.
6. A dropped connection or a restart never loses a service or ends a pause.
7. Only the records office can change a service, and a crew can speak only for itself.
