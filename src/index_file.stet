// The bytes of one generation's index: a block for each name's entries, and then a block that is
// the directory of those. So a query only reads the names in its path.
//
// A block's checksum is kept with whatever points to it. That way a file from another generation
// is noticed, even though it's sound by itself.
import bytes { Bytes }
import crc
import ./entries { Entries }
import ./markup { Index }

pub data Block { offset: Size, size: Size, checksum: u32 }

data Directory { blocks: Map<Text, Block> = Map() }
Directory is Bytes { is_saved = true }

// `directory` is needed to read `contents`, so the caller has to keep it.
pub data Encoded { contents: List<u8>, directory: Block }

pub data Damaged {}

pub fn encode(index: Index) -> Encoded {
  var contents = List<u8>(), listed = Directory {}
  for name, list in index {
    listed.blocks[name] = add_block(edit contents, bytes.encode(list))
  }

  directory = add_block(edit contents, bytes.encode(listed))
  Encoded { contents, directory }
}

fn add_block(edit contents: List<u8>, body: [u8]) -> Block {
  block = Block { offset: contents.size, size: body.size, checksum: crc.crc32c(0, body) }
  contents.extend(body)
  block
}

// Returns the part of the index that has these names. `fetch` gives a block's bytes, or none if the
// file is too short.
pub fn read<E>(directory: Block, names: [Text], fetch: fn(Block) -> List<u8>? fails E) -> Index {
  listed = bytes.try_decode<Directory>(checked(directory, fetch(directory))) else fail Damaged {}
  var index = Index()
  for name in names {
    if index.has(name) { continue }
    block = listed.blocks.get(name) else continue
    index[name] = bytes.try_decode<Entries>(checked(block, fetch(block))) else fail Damaged {}
  }

  index
}

fn checked(block: Block, take fetched: List<u8>?) -> List<u8> {
  body = fetched else fail Damaged {}
  if crc.crc32c(0, body) != block.checksum { fail Damaged {} }
  body
}
