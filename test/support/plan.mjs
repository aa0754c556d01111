// Where each villager's feet are when they're at home, in the picture's own 1200 by 760.
export const doorsteps = {
  Hattie: [295, 322], Bram: [503, 272], Odile: [697, 272], Mungo: [905, 322],
  Wren: [985, 560], Gran: [865, 700], Alder: [335, 700], Pip: [222, 545],
}
