// A set of inode numbers. A disk hands them out close together, so this keeps a bit for each, and a
// survey can remember every file that it has seen.

pub type InodeSet { words: Map<Int, u64> = Map() }

pub fn InodeSet.new() -> InodeSet { InodeSet {} }

pub fn InodeSet.add(edit self, inode: Int) { @words.get_or_insert(inode >> 6, 0) |= bit(inode) }

pub fn InodeSet.has(self, inode: Int) -> Bool {
  @words.get(inode >> 6) is some(word) and (word & bit(inode)) != 0
}

fn bit(inode: Int) -> u64 { u64(1) << (inode & 63) }

test "it has just the inodes that were added, and none of their neighbors" (inodes: List<Int>) {
  var set = InodeSet.new()
  for inode in inodes { set.add(inode) }
  for inode in inodes {
    for distance in -65..=65 {
      near = inode +% distance
      expect set.has(near) == inodes.has(near)
    }
  }
}
