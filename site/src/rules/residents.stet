// Who lives where. Nobody moves, and nobody changes their ways.
import ./block { Balcony, balconies }
import ./manners { Manner }

// These are in the same order as `balconies`.
const names: List<Text> = """
  Mr Abara, Mrs Pike, Dr Lindqvist, Miss Tuttle, Mr Osei, Nonna Bruna, Ms Varga,
  Old Fenwick, Mrs Haddad, Mr Quill, Auntie Bo, Ms Ferreira, Major Plum, Mrs Ito,
  Miss Larkin, Mr Dudek, Mme Roux, Mr Banerjee, Mrs Crake, Young Teo, Dr Amsel,
  Mrs Okafor, Mr Snell, Ms Yilmaz, Uncle Ivo, Miss Finch, Mr Zhao, Mrs Bellamy,
  Prof Wren, Mrs Novak, Mr Gault, Ms Adeyemi, Captain Moss,
  Mrs Thorne, Mr Salcedo, Miss Vesper
  """.split(',')
  .list()
  .map(name => "{name.trim()}")

pub fn name_at(balcony: Balcony) -> Text {
  names[balconies.find(balcony) else panic("every balcony is listed")]
}

// The steps of 2 and 5 scatter the manners, so that no two neighbors have the same one.
pub fn manner_at(balcony: Balcony) -> Manner {
  Manner.all[(2 * balcony.bay + 5 * balcony.floor) % 9]
}
