// Twenty given names and ten families make a different name for each of two hundred people.

const given_names: List<Text> = [
  "Adela", "Beatrix", "Cosima", "Delphine", "Eudora", "Fenella", "Georgina", "Honoria", "Isolde",
  "Jemima", "Kitty", "Lavinia", "Mirabel", "Nerissa", "Ottilie", "Perpetua", "Rosalind", "Sidonie",
  "Tabitha", "Zenobia",
]

const families: List<Text> = [
  "Lather", "Vane", "Puffett", "Glisten", "Soapwort", "Frothing", "Wisp", "Ladle", "Rinsley",
  "Gossamer",
]

pub const all_names: List<Text> =
  families.flat_map(family => given_names.map(given => "{given} {family}"))
