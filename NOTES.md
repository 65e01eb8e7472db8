# Notes

## Open questions about the spec
- "A root position" doesn't say which way the vine sets off. The program chooses.
- The spec keeps stems out of the text, and is silent about leaves and flowers. They're kept out too.

## Rules that must always hold
1. Stems never cross each other, and no stem crosses itself.
2. Nothing is drawn in my text or off my page.
3. Every curl except the first has exactly one parent, and turns against it.
4. A stem leaves its parent smoothly, and the whole vine hangs together from my root.
5. A spot that no stem can reach gets leaves or stays bare. Nothing floats there, and no leaf lies on
   anything else.
6. The outline that I trace and the color picture show the same vine, and I get it again whenever I
   give the same page and seed.
7. My page file is never overwritten.
