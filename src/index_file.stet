// The bytes of one generation's index: a block for each name's entries, and then a block that is
// the directory of those. So a query only reads the names in its path.
//
// A block's checksum is kept with whatever points to it. That way a file from another generation
// is noticed, even though it's sound by itself.
import bytes { Bytes }
import crc
import io
import ./entries { Entries }
import ./tree { Elements, Name }

pub data Block { offset: Size, size: Size, checksum: u32 }

data Directory { blocks: Map<Text, Block> = Map() }
Directory is Bytes { is_saved = true }

// `directory` is needed to read `contents`, so the caller has to keep it.
pub data Encoded { contents: List<u8>, directory: Block }

pub data Damaged {}

// What it means for a file to hold an index: its directory has a sound block for each of the
// index's names, with that name's entries, and has no other names.
pub spec fn stores(contents: [u8], directory: Block, index: Elements) -> Bool {
  any listed: Directory {
    is_sound(contents, directory)
      and bytes.spells(body_of(contents, directory), listed)
      and lists_all(listed, contents, index)
  }
}

spec fn lists_all(listed: Directory, contents: [u8], index: Elements) -> Bool {
  (every name, _ in index { listed.blocks.has(name) }) and every name, block in listed.blocks {
    index.get(name) is some(list) and has_list(contents, block, list)
  }
}

spec fn has_list(contents: [u8], block: Block, list: Entries) -> Bool {
  is_sound(contents, block) and bytes.spells(body_of(contents, block), list)
}

spec fn is_sound(contents: [u8], block: Block) -> Bool {
  block.offset + block.size <= contents.size
    and crc.crc32c_of(0, body_of(contents, block)) == block.checksum
}

spec fn body_of(contents: [u8], block: Block) -> [u8] {
  end = block.offset + block.size
  if end <= contents.size { contents[block.offset..end] } else { [] }
}

pub fn encode(index: Elements) -> Encoded {
  claim stores(result.contents, result.directory, index)

  var contents = List<u8>(), listed = Directory {}
  for name, list in index {
    invariant every done, _ in index { _rest.has(done) or listed.blocks.has(done) }
    invariant every done, block in listed.blocks {
      index.get(done) is some(its) and has_list(contents, block, its)
    }

    listed.blocks[name] = add_block(edit contents, bytes.encode(list))
  }

  directory = add_block(edit contents, bytes.encode(listed))
  Encoded { contents, directory }
}

fn add_block(edit contents: List<u8>, body: [u8]) -> Block {
  claim is_sound(contents, result) and body_of(contents, result) == body
  claim every earlier: Block {
    if is_sound(old contents, earlier) {
      is_sound(contents, earlier) and body_of(contents, earlier) == body_of(old contents, earlier)
    }
  }

  block = Block { offset: contents.size, size: body.size, checksum: crc.crc32c(0, body) }
  contents.extend(body)
  block
}

// Returns the part of the index that has these names.
pub fn read(file: io.File, directory: Block, names: [Name]) -> Elements {
  claim never uses files except [files.read]

  // A sound file is never called damaged, and gives each name's list as it was written.
  claim every contents: List<u8> {
    every whole: Elements {
      if io.holds(file.name, contents) and stores(contents, directory, whole) {
        fails io.Error or (succeeds and every name in names { tree.agree_on(name, result, whole) })
      }
    }
  }

  listed = bytes.try_decode<Directory>(read_block(file, directory)) else fail Damaged {}
  wanted: List<Text> = if names.has(:wildcard) {
    listed.blocks.keys()
  } else {
    names.filter_map(name => if name is :exact(text) { text } else { none })
  }

  var index = Elements()
  for at, name in wanted {
    invariant every contents: List<u8> {
      every whole: Elements {
        if io.holds(file.name, contents) and stores(contents, directory, whole) {
          lists_all(listed, contents, whole)
            and (every done in wanted[..at] { index.get(done) == whole.get(done) })
            and every done, list in index { whole.get(done) == list }
        }
      }
    }

    if index.has(name) { continue }
    block = listed.blocks.get(name) else continue
    index[name] = bytes.try_decode<Entries>(read_block(file, block)) else fail Damaged {}
  }

  index
}

fn read_block(file: io.File, block: Block) -> List<u8> {
  claim if succeeds { crc.crc32c(0, result) == block.checksum }
  claim every contents: List<u8> {
    if io.holds(file.name, contents) and is_sound(contents, block) {
      fails io.Error or (succeeds and result == body_of(contents, block))
    }
  }

  body = file.read_exact(block.offset, block.size) else fail Damaged {}
  if crc.crc32c(0, body) != block.checksum { fail Damaged {} }
  body
}
