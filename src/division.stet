// Divides a picture into bands for the cores to work on.
import cores
import ./band { block_bytes }
import ./network { lanes }

// How the work is divided, which never changes the result.
pub data Division {
  workers: Size,
  band_blocks: Size,   // A worker combines and writes this many blocks at a time,
  batch_blocks: Size,  // and holds a burst's samples for this many of them.
  sync_bands: Size,    // The output is synced after this many bands.
}

pub fn Division.new(area: Int, frames: Int, max_workers: Int) -> Division {
  blocks = area.ceil_div(lanes)

  // A batch should fit in a core's cache, unless that makes each read too short to be worth its
  // call.
  batch_blocks = min((768 * 1024 / (frames * block_bytes)).clamp(64, 1024), blocks)

  // Long bands take fewer writes, but every core should get some.
  band_blocks = (blocks / (4 * max_workers)).clamp(batch_blocks, 2048)
  Division {
    workers: min(min(max_workers, cores.most_threads), blocks.ceil_div(band_blocks)),
    band_blocks,
    batch_blocks,
    sync_bands: 65_536 / band_blocks,  // That's about 20 MB.
  }
}
