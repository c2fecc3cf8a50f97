// The sale that tests use when any will do.
import ./sale { Entry, Id, Sale }

pub const cod = Sale { boat: "Marie", species: "cod", weight: 41.5, buyer: "Olsen", price: 180 }

pub fn cod_entry(id: Str) -> Entry { Entry { id: Id(id), action: :sale(cod) } }
