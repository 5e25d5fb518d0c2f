# Notes

## Open questions
- Should the strip be one unbroken length? A week of children and their cards would be ten times as
  wide as it is tall, so it is cut into lengths that lie one under another. `--across` undoes that.
- Is a row with a number but no group unreadable? It's taken as readable, and goes to an unnamed child.

## Rules that must always hold
1. Every row of my table is either one hair on its own group's head, or is counted in the credits.
   None is lost, and none is counted twice.
2. Every tip is at the true height of its value, on one scale for all the heads, however far it was
   shoved sideways. Zero is the crown, and negative values hang below it.
3. No hair leaves its frame, and a hairdo is widest where its values crowd together.
4. A card never says anything that my table doesn't show. A tie is never called a win.
5. Whatever is in my table, I get a picture that opens, and nothing in a cell can run as markup.
6. My table is never overwritten, and the same table always gives the same film.
