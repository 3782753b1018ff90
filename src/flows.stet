// A river as clients see it, with names in place of positions.
import json { Json }
import ./river { Balance, Channel, Name, River, Seepage, Site, Units }

// `release` is what to let into the channel at its upper end.
pub data ChannelFlow {
  name: Name,
  from: Name,
  to: Name,
  capacity: Units,
  protected_flow: Units,
  seepage_percent: Seepage,
  release: Units,
  lost: Units,
  arriving: Units,
}

spec fn ChannelFlow.shows(self, channel: Channel, sites: [Site]) -> Bool {
  @name == channel.name
    and sites.get(channel.from)?.name == @from
    and sites.get(channel.to)?.name == @to
    and @capacity == channel.capacity
    and @protected_flow == channel.protected_flow
    and @seepage_percent == channel.seepage
    and @release == channel.flow
}

pub data Flows is Json { balance: Balance, sites: List<Site>, channels: List<ChannelFlow> }

pub fn Flows.new(shown: River) -> Flows {
  claim result.sites == shown.sites and result.balance == shown.balance()
  claim result.channels.size == shown.channels.size
  claim every at, channel in result.channels { channel.shows(shown.channels[at], shown.sites) }

  // No release is past a limit, and all of its water is accounted for.
  claim every channel in result.channels {
    channel.protected_flow <= channel.arriving
      and channel.release <= channel.capacity
      and channel.release == channel.lost + channel.arriving
      and channel.lost == (channel.release * channel.seepage_percent.units).ceil_div(10_000)
  }

  channels = shown.channels.map(channel => ChannelFlow {
    name: channel.name,
    from: shown.sites[channel.from].name,
    to: shown.sites[channel.to].name,
    capacity: channel.capacity,
    protected_flow: channel.protected_flow,
    seepage_percent: channel.seepage,
    release: channel.flow,
    lost: channel.lost(),
    arriving: channel.arriving(),
  })

  Flows { balance: shown.balance(), sites: shown.sites, channels }
}
