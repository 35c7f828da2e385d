// C's layout rule, for claims. It needs to know only the room that each field takes.
import ./machine { Alignment }

pub spec data Room { size: Int, alignment: Alignment }

// The room for an array.
pub spec fn Room.times(self, count: Int) -> Room { Room { ..self, size: @size * count } }

// Each field goes at the first aligned offset after the one before it.
pub spec fn offset_in(rooms: [Room], index: Int) -> Int {
  room = rooms.get(index) else return 0
  aligned(end_of(rooms[..index]), room.alignment)
}

// A record is aligned as its strictest field is, and its size is rounded up to that.
pub spec fn room_for_all(rooms: [Room], least: Alignment) -> Room {
  alignment = alignment_of(rooms, least)
  Room { size: aligned(end_of(rooms), alignment), alignment }
}

// Where the last of the fields ends.
pub spec fn end_of(rooms: [Room]) -> Int {
  last = rooms.last() else return 0
  aligned(end_of(rooms[..rooms.size - 1]), last.alignment) + last.size
}

pub spec fn alignment_of(rooms: [Room], least: Alignment) -> Alignment {
  last = rooms.last() else return least
  max(alignment_of(rooms[..rooms.size - 1], least), last.alignment)
}

pub spec fn strictest(alignments: [Alignment]) -> Alignment {
  claim every alignment in alignments { alignment <= result }

  last = alignments.last() else return 1
  max(strictest(alignments[..alignments.size - 1]), last)
}

pub spec fn aligned(offset: Int, alignment: Int) -> Int {
  if alignment <= 0 or offset % alignment == 0 { return offset }
  offset + alignment - offset % alignment
}

pub proof fn end_only_grows(rooms: [Room], count: Int) {
  require 0 <= count <= rooms.size, every room in rooms { room.size >= 0 }
  claim 0 <= end_of(rooms[..count]) <= end_of(rooms)

  if rooms.size > 0 {
    end_only_grows(rooms[..rooms.size - 1], min(count, rooms.size - 1))
  }
}
