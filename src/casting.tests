test "a look that has been used is never sketched again" (seed: u32, cornice: Cornice) {
  var rng = random.new(seed), used = List<Look>()
  for _ in 0..20 {
    wardrobe = sketch(edit rng, Brief { cornice, unlike: used }, 80, 90, _ => true)
      else panic("four fronts and five kinds of feet make 20 looks")
    used.push(wardrobe.style.look())
  }

  expect Set.of(used).size == 20 and used.all(look => look.cornice == cornice)
  expect sketch(edit rng, Brief { cornice, unlike: used }, 80, 90, _ => true) is none
}
