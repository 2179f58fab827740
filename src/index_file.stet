// The bytes of one generation's index: a block for each name's entries, and then a block that is
// the directory of those. So a query only reads the names in its path. The attributes follow in the
// same way, with a directory of their own, which a path without them never reads.
//
// A block's checksum is kept with whatever points to it. That way a file from another generation
// is noticed, even though it's sound by itself.
import bytes { Anywhere, Bytes }
import crc
import io
import ./attributes { Values }
import ./entries { Entries }
import ./tree { Index, ListName }

pub data Block { offset: Size, size: Size, checksum: u32 }

data Directory { blocks: Map<Text, Block> = Map() }
Directory is Bytes { is_saved = true }

// Where a file's directories are. One from before attributes were kept has none for them.
pub data Directories { elements: Block, attributes: Block? }

// `directories` are needed to read `contents`, so the caller has to keep them.
pub data Encoded { contents: List<u8>, directories: Directories }

pub data Damaged {}

// What it means for a file to hold an index. One that kept no attributes holds every index with
// its elements, whatever their attributes are, so nothing can be concluded about those.
pub spec fn stores(contents: [u8], directories: Directories, index: Index) -> Bool {
  stores_lists(contents, directories.elements, index.elements)
    and (directories.attributes is not some(directory)
      or stores_lists(contents, directory, index.attributes))
}

// The directory has a sound block for each of the names, with that name's list, and no other names.
spec fn stores_lists<T: Bytes<Anywhere>>(
  contents: [u8],
  directory: Block,
  lists: Map<Text, T>,
) -> Bool {
  any listed: Directory {
    is_sound(contents, directory)
      and bytes.spells(body_of(contents, directory), listed)
      and lists_all(listed, contents, lists)
  }
}

spec fn lists_all<T: Bytes<Anywhere>>(
  listed: Directory,
  contents: [u8],
  lists: Map<Text, T>,
) -> Bool {
  (every name, _ in lists { listed.blocks.has(name) }) and every name, block in listed.blocks {
    lists.get(name) is some(list) and has_list(contents, block, list)
  }
}

spec fn has_list<T: Bytes<Anywhere>>(contents: [u8], block: Block, list: T) -> Bool {
  is_sound(contents, block) and bytes.spells(body_of(contents, block), list)
}

spec fn is_sound(contents: [u8], block: Block) -> Bool {
  block.offset + block.size <= contents.size
    and crc.crc32c_of(0, body_of(contents, block)) == block.checksum
}

spec fn body_of(contents: [u8], block: Block) -> [u8] {
  end = block.offset + block.size
  if end <= contents.size { contents[block.offset..end] } else { [] }
}

// What has been added to the file has left its blocks as they were.
spec fn keeps_blocks(contents: [u8], before: [u8]) -> Bool {
  every block: Block {
    if is_sound(before, block) {
      is_sound(contents, block) and body_of(contents, block) == body_of(before, block)
    }
  }
}

pub fn encode(index: Index) -> Encoded {
  claim stores(result.contents, result.directories, index)
  claim result.directories.attributes is not none

  var contents = List<u8>()
  directories = Directories {
    elements: add_lists(edit contents, index.elements),
    attributes: add_lists(edit contents, index.attributes),
  }

  Encoded { contents, directories }
}

// Returns the lists' directory.
fn add_lists<T: Bytes<Anywhere>>(edit contents: List<u8>, lists: Map<Text, T>) -> Block {
  claim stores_lists(contents, result, lists) and keeps_blocks(contents, old contents)

  var listed = Directory {}
  for name, list in lists {
    invariant every done, block in listed.blocks {
      lists.get(done) is some(its) and has_list(contents, block, its)
    }

    listed.blocks[name] = add_block(edit contents, bytes.encode(list))
  }

  add_block(edit contents, bytes.encode(listed))
}

fn add_block(edit contents: List<u8>, body: [u8]) -> Block {
  claim is_sound(contents, result) and body_of(contents, result) == body
  claim keeps_blocks(contents, old contents)

  block = Block { offset: contents.size, size: body.size, checksum: crc.crc32c(0, body) }
  contents.extend(body)
  block
}

// Returns the part of the index that has these lists.
pub fn read(file: io.File, directories: Directories, lists: [ListName]) -> Index {
  proved require directories.attributes is not none or every list in lists { list is :element(_) }
  claim never uses files except [files.read]

  // A sound file is never called damaged, and gives each list as it was written.
  claim every contents: List<u8> {
    every whole: Index {
      if io.holds(file.name, contents) and stores(contents, directories, whole) {
        fails io.Error or (succeeds and every list in lists { tree.agree_on(list, result, whole) })
      }
    }
  }

  tags: List<Text> =
    lists.filter_map(list => if list is :element(:exact(name)) { name } else { none })
  keys: List<Text> = lists.filter_map(list => if list is :attribute(name) { name } else { none })
  wanted: Wanted = if lists.has(:element(:wildcard)) { :all } else { :only(tags) }
  var index = Index {
    elements: read_lists<Entries>(file, directories.elements, wanted),
    attributes: Map(),
  }

  if not keys.is_empty() {
    directory = directories.attributes else panic("only attributes that were kept are asked for")
    index.attributes = read_lists<Values>(file, directory, :only(keys))
  }

  index
}

type Wanted = all | only(List<Text>)

fn read_lists<T: Bytes<Anywhere> + Equal + Owned>(
  file: io.File,
  directory: Block,
  wanted: Wanted,
) -> Map<Text, T> {
  claim every contents: List<u8> {
    every whole: Map<Text, T> {
      if io.holds(file.name, contents) and stores_lists(contents, directory, whole) {
        fails io.Error
          or (succeeds and every name: Text {
            if wanted is not :only(asked) or asked.has(name) { result.get(name) == whole.get(name) }
          })
      }
    }
  }

  listed = bytes.try_decode<Directory>(read_block(file, directory)) else fail Damaged {}
  names = if wanted is :only(asked) { asked } else { listed.blocks.keys() }
  var lists = Map<Text, T>()
  for at, name in names {
    invariant every contents: List<u8> {
      every whole: Map<Text, T> {
        if io.holds(file.name, contents) and stores_lists(contents, directory, whole) {
          lists_all(listed, contents, whole)
            and (every done in names[..at] { lists.get(done) == whole.get(done) })
            and every done, list in lists { whole.get(done) == list }
        }
      }
    }

    if lists.has(name) { continue }
    block = listed.blocks.get(name) else continue
    lists[name] = bytes.try_decode<T>(read_block(file, block)) else fail Damaged {}
  }

  lists
}

fn read_block(file: io.File, block: Block) -> List<u8> {
  claim if succeeds { crc.crc32c(0, result) == block.checksum }
  claim every contents: List<u8> {
    if io.holds(file.name, contents) and is_sound(contents, block) {
      fails io.Error or (succeeds and result == body_of(contents, block))
    }
  }

  body = file.read_exact(block.offset, block.size) else fail Damaged {}
  if crc.crc32c(0, body) != block.checksum { fail Damaged {} }
  body
}
