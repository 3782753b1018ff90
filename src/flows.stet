// A river as clients see it, with names in place of positions.
import json { Json }
import ./river { Balance, Name, River, Seepage, Site, Units }

// `release` is what to let into the channel at its upper end.
pub data ChannelFlow {
  name: Name,
  from: Name,
  to: Name,
  capacity: Units,
  protected_flow: Units,
  seepage_percent: Seepage,
  release: Units,
  lost: Units,
  arriving: Units,
}

pub data Flows is Json { balance: Balance, sites: List<Site>, channels: List<ChannelFlow> }

pub fn Flows.new(shown: River) -> Flows {
  channels = shown.channels.map(channel => ChannelFlow {
    name: channel.name,
    from: shown.sites[channel.from].name,
    to: shown.sites[channel.to].name,
    capacity: channel.capacity,
    protected_flow: channel.protected_flow,
    seepage_percent: channel.seepage,
    release: channel.flow,
    lost: channel.lost(),
    arriving: channel.arriving(),
  })

  Flows { balance: shown.balance(), sites: shown.sites, channels }
}
