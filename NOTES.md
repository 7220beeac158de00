# Notes

## Open questions
- **May a level with no route to the exit be saved?** The spec says that levels are saved with a
  route, but refusing would lose half-built work. The editor asks first, and then saves a draft
  whose `route` is null.
- **What is "the same link" under two sets of physics?** Here it's a pair of places: from one
  standing spot to another, or to the exit. It's lost if no move joins them any more.
- **How little is "little room for error"?** Here it's a timing window of three ticks, which is a
  tenth of a second, or less.

## Rules that must always hold
1. Every jump that's shown as possible really works: its buttons, replayed under the same physics,
   take the hero where the editor says.
2. A pickup is called safe only if one run from the start collects it and then reaches the exit.
3. When the physics changes, every link that was there before and is now gone is listed, and no
   link that still works is.
4. The route that's saved with a level takes the hero from the start to the exit, in that level and
   under the physics saved with it.
5. The hero never ends up inside a platform, or passes through one.
6. My work isn't lost without my being asked, and neither is my teammate's.
