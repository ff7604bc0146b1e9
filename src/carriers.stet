// The carriers' names. A page holds only their ids, which count from 1.
import bytes { Bytes }
import ./damage { Damaged }
import ./records { Extent, Pointer, Records }
import ./stems { CarrierId }

data SavedNames { names: List<Text> }

SavedNames is Bytes { is_saved = true }

pub type Carriers {
  names: List<Text>,
  ids: Map<Text, CarrierId>,
  saved_count: Size,
  extent: Extent?,
}

// Returns the names in the order of their ids, and where they're saved.
pub fn read_names(file: Records) -> (List<Text>, Extent?) {
  pointer = file.catalog().carriers else return ([], none)
  record = file.read(pointer)
  saved = bytes.try_decode<SavedNames>(record.payload)
    else fail records.damaged(record.extent.address, "isn't a list of carriers")
  (saved.names, record.extent)
}

pub fn Carriers.read(file: Records) -> Carriers {
  (names, extent) = read_names(file)
  var ids = Map<Text, CarrierId>()
  for at, name in names { ids[name] = u32(at + 1) }
  Carriers { saved_count: names.size, names, ids, extent }
}

pub fn Carriers.count(self) -> Size { @names.size }

pub fn unnamed(id: Int) -> Damaged { Damaged { what: "carrier {id} has no name" } }

pub fn Carriers.name_of(self, id: CarrierId) -> Str {
  if id > @names.size { fail unnamed(id) }
  @names[id - 1]
}

// Gives the name an id if it has none yet.
pub fn Carriers.id_of(edit self, name: Str) -> CarrierId {
  if @ids.get(name) is some(id) { return id }

  @names.push(name)
  id = CarrierId.of(@names.size) else fail records.TooLarge {}
  @ids[name] = id
  id
}

// Returns the pointer for the catalog.
pub fn Carriers.save(take self, edit file: Records) -> Pointer? {
  if @names.size == @saved_count { return file.catalog().carriers }
  file.put(@extent, bytes.encode(SavedNames { names: @names }))
}
