// Which layers still need a sample, and whether there's any more to do.
import ./measure { Span, Thickness }
import ./pit { Pit }
import ./profile { Profile }
import ./snow { Snow }
import ./water

// Whether any layer is listed, and if none is, why not.
pub type Progress =
  | layers_listed
  // The layers that have no density are all too thin for the cutter. Mixed samples may have taken
  // all of their snow, and then none of it is unknown.
  | too_thin(has_unknown_snow: Bool)
  | all_sampled

// `layers` has the index of each layer to list.
pub data ToSample { layers: List<Size>, progress: Progress }

// A layer that the cutter can't fit in is left off, unless it still has to be described.
pub fn ToSample.new(pit: Pit, profile: Profile, cutter: Thickness?) -> ToSample {
  proved require Profile.new(pit) returns _ and profile == Profile.new(pit)

  claim every index in result.layers { index < pit.layers.size }
  claim every i, layer in pit.layers {
    result.layers.has(i)
      == (layer.snow == Snow {}
        or (profile.layers[i].density is none and not is_too_thin(layer.span, cutter)))
  }

  claim (result.progress is :layers_listed) == not result.layers.is_empty()
  claim (result.progress is :all_sampled) == profile.layers_without_density().is_empty()
  claim result.progress.is_done()
      == (water.of_pit(pit).unknown == 0 and result.layers.is_empty()) by {
    unknown_snow_leaves_a_layer_to_sample(pit)
  }

  wanted = profile.layers_without_density()
  layers = wanted.filter(index => {
    layer = pit.layers[index]
    height = cutter else return true
    layer.snow.is_blank() or layer.span.thickness() >= height
  })

  progress: Progress = if wanted.is_empty() {
    :all_sampled
  } else if layers.is_empty() {
    :too_thin(has_unknown_snow: profile.water.unknown > 0)
  } else {
    :layers_listed
  }

  ToSample { layers, progress }
}

// An empty list isn't enough, since a layer that was left off it may have snow that's unknown.
pub fn Progress.is_done(self) -> Bool { self is :all_sampled | :too_thin(false) }

// If no cutter was given, no layer is too thin.
pub spec fn is_too_thin(layer: Span, cutter: Thickness?) -> Bool {
  cutter is some(height) and layer.bottom - layer.top < height
}

// If the cutter can take any stretch of a layer that has no sample of its own, that layer is
// listed.
pub proof fn layer_that_can_be_cut_is_listed(pit: Pit, cutter: Thickness?, index: Size, cut: Span) {
  require index < pit.layers.size
  require cutter is none or cutter == some(cut.thickness())
  require pit.layers[index].span.contains(cut)
  require every sample in pit.samples { not pit.layers[index].span.contains(sample.span) }

  claim ToSample.new(pit, Profile.new(pit), cutter).layers.has(index)
}

// A layer has no density until it's described and a sample has been cut entirely inside it.
pub proof fn only_own_sample_will_do(pit: Pit, index: Size) {
  require index < pit.layers.size

  claim Profile.new(pit).layers_without_density().has(index) == {
    layer = pit.layers[index]
    layer.snow == Snow {} or every sample in pit.samples {
      sample.span.top < layer.span.top or sample.span.bottom > layer.span.bottom
    }
  }
}

// With no cutter, the list is never empty while any snow is unknown.
pub proof fn unknown_snow_leaves_a_layer_to_sample(pit: Pit) {
  claim if Profile.new(pit).layers_without_density().is_empty() {
    Profile.new(pit).water.unknown == 0
  } by {
    water.finished_pit_has_no_unknown_snow(pit)
  }
}
