// The catalog says which generation is each chapter's current one.
import bytes { Bytes }
import crc
import system { raw_name_bytes }
import ./index_file { Block, Directories }
import ./name_order

// Names are printed as a column of a line, so they can't hold tabs or line breaks. A name is an
// argument's text, and `raw_name_bytes` gives back the bytes that were typed.
pub type ChapterName = Text
  where not it.is_empty() and it.bytes.all(byte => byte >= ' ' and byte != 0x7f),
    "can't be empty or have control characters"

// One load of one chapter. The directories are where to start reading its index file.
//
// They're two fields here, and not one `Directories`, because this is the catalog's saved format.
// Catalogs from before attributes were kept have just `directory`, and they still have to open.
pub data Generation {
  number: Int,
  element_count: Size,
  directory: Block,
  attribute_directory: Block? = none,  // This is none for an old chapter.
}

pub fn Generation.directories(self) -> Directories {
  Directories { elements: @directory, attributes: @attribute_directory }
}

// An old chapter is one that was loaded before attributes were kept.
pub fn Generation.is_old(self) -> Bool {
  claim result == not @kept_attributes()

  @attribute_directory is none
}

pub spec fn Generation.kept_attributes(self) -> Bool { @attribute_directory is not none }

pub type Catalog {
  pub readonly last_number: Int = 0,
  pub readonly chapters: Map<ChapterName, Generation> = Map(),
}
  // So the next number is never one that a chapter still has.
  claim every _, generation in @chapters { generation.number <= @last_number }

Catalog is Bytes { is_saved = true }

const signature = "chapter catalog 1\n"

pub fn Catalog.new() -> Catalog { Catalog {} }

// Gives a chapter a new generation, in place of any that it had, and returns that.
pub fn Catalog.put(
  edit self,
  name: ChapterName,
  element_count: Size,
  directories: Directories,
) -> Generation {
  claim result.number == old @last_number + 1
  claim result.element_count == element_count and result.directories() == directories
  claim @last_number == result.number and not (old self).uses_number(result.number)
  claim @chapters.get(name) == result and @differs_only_in(name, old self)

  @last_number += 1
  generation = Generation {
    number: @last_number,
    element_count,
    directory: directories.elements,
    attribute_directory: directories.attributes,
  }

  @chapters[name] = generation
  generation
}

// Returns false if there's no such chapter. Its generation's number is never used again.
pub fn Catalog.remove(edit self, name: ChapterName) -> Bool {
  claim result == (old @chapters).has(name) and not @chapters.has(name)
  claim @last_number == old @last_number and @differs_only_in(name, old self)

  @chapters.swap_remove(name) is not none
}

pub fn Catalog.numbers_in_use(self) -> Set<Int> {
  claim every number: Int { result.has(number) == @uses_number(number) }

  Set.of(@chapters.map((_, generation) => generation.number))
}

// Returns the chapters in the order of their names.
pub fn Catalog.in_order(self) -> List<(ChapterName, Generation)> {
  claim @is_listed_by(result)
  claim result.size == @chapters.size  // Whatever the order is, it neither merges nor repeats any.

  var chapters = @chapters.map((name, generation) => (name, generation))
  chapters.sort_with((a, b) => is_before(a.0, b.0))
  chapters
}

fn is_before(a: ChapterName, b: ChapterName) -> Bool {
  claim result == precedes(a, b)

  left = raw_name_bytes(a)
  right = raw_name_bytes(b)
  proof name_order.is_total_order(left, right, left)
  if left == right { a < b } else { name_order.is_before(left, right) }
}

// Names go by the bytes that are printed. No two arguments have the same bytes and different texts,
// but the type allows that, so the texts break such a tie.
pub spec fn precedes(a: ChapterName, b: ChapterName) -> Bool {
  name_order.precedes(raw_name_bytes(a), raw_name_bytes(b))
    or (raw_name_bytes(a) == raw_name_bytes(b) and a < b)
}

// Of two different names, exactly one comes first, so the order of loading can't show.
pub proof fn is_total_order(a: ChapterName, b: ChapterName, c: ChapterName) {
  about precedes(a, b), precedes(b, c)
  claim not (precedes(a, b) and precedes(b, a))
  claim precedes(a, b) or precedes(b, a) or a == b
  claim if precedes(a, c) { precedes(a, b) or precedes(b, c) }

  name_order.is_total_order(raw_name_bytes(a), raw_name_bytes(b), raw_name_bytes(c))
  name_order.is_total_order(raw_name_bytes(b), raw_name_bytes(c), raw_name_bytes(a))
  name_order.is_total_order(raw_name_bytes(c), raw_name_bytes(a), raw_name_bytes(b))
}

// Every chapter is there once, with its current generation, in the order of their names.
pub spec fn Catalog.is_listed_by(self, listed: [(ChapterName, Generation)]) -> Bool {
  (every chapter in listed { @chapters.get(chapter.0) == chapter.1 })
    and (every name, _ in @chapters {
      any chapter in listed { chapter.0 == name }
    })
    and every i in 1..listed.size { precedes(listed[i - 1].0, listed[i].0) }
}

pub spec fn Catalog.uses_number(self, number: Int) -> Bool {
  any _, generation in @chapters { generation.number == number }
}

pub spec fn Catalog.differs_only_in(self, name: ChapterName, before: Catalog) -> Bool {
  every other: ChapterName {
    other == name or @chapters.get(other) == before.chapters.get(other)
  }
}

// The file has the signature, a checksum of the rest, and then the catalog.
pub fn Catalog.encode(self) -> List<u8> {
  claim Catalog.decode(result) == self

  body = bytes.encode(self)
  concat([signature, crc.crc32c(0, body).le_bytes(), body])
}

// Returns none if the file is damaged, or isn't a catalog.
pub fn Catalog.decode(contents: [u8]) -> Catalog? {
  claim if result is not none {
    body_start = signature.size + 4
    body_start <= contents.size
      and contents.le32(signature.size) == crc.crc32c_of(0, contents[body_start..])
  }

  rest = try contents.strip_prefix(signature)
  checksum = try rest.le32(0)
  body = rest[4..]
  if crc.crc32c(0, body) != checksum { return none }
  bytes.try_decode<Catalog>(body)
}
