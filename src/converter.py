"""The Python side of converter.stet."""
import colorsys

from stet import Direction


def convert(direction, batch):
    convert_one = colorsys.hls_to_rgb if direction == Direction.hls_to_rgb else colorsys.rgb_to_hls
    return [value for at in range(0, len(batch), 3) for value in convert_one(*batch[at:at + 3])]
