// The rules for changing a shaper's tone.
part of waveshaper

data Change { target: Tone, length: FadeLength } where length > 0

// Rules 1, 2 and 3 of "Changing during a fade" in README.md.
type Rule = call_off | turn_and_wait | hurry_and_wait

// Returns the first rule that fits a change, during a fade that has begun.
fn rule_for(target: Tone, over: FadeLength, from: Tone, fade: Fade) -> Rule {
  if target.is_same_as(from) {
    :call_off
  } else if fade.remaining() > over
      and fade.is_under_half()
      and not target.is_same_as(fade.target) {
    :turn_and_wait
  } else {
    :hurry_and_wait
  }
}

// Fades to another tone over a number of samples, by default 20 ms at 48 kHz. Zero switches at
// once.
//
// If a fade is under way and this is the tone that it's leaving, it just turns back. Otherwise it's
// hurried to end within that many samples, and the new one follows it. But it turns back instead of
// hurrying to an unwanted tone that has less than half of the blend. The next fade to begin is then
// no longer than this change, even if a slower one takes its place.
//
// Only the latest change waits, so it's fine to call this for each movement of a knob.
pub fn Shaper.change_to(edit self, target: Tone, over: FadeLength = 960) {
  claim never panics
  claim never allocates
  claim never frees
  claim terminates
  claim if target.mix == 0.0 and (over == 0 or (old self).is_dry()) { @is_dry() }
  claim every level: Ceiling {
    if target.is_held_to(level) and (over == 0 or (old self).is_held_to(level)) {
      @is_held_to(level)
    }
  }

  claim @has_past_of(old self)
  claim min(over, (old self).next_fade_cap) <= @samples_left() <= 2 * over
  claim identical(
    @destination(),
    if over > 0 and (old self).is_leaving(target) { old @tone } else { target },
  )

  // Only a turn that a change waits for sets a cap, and only that cap shortens a change.
  claim if over == 0 or (old self).is_leaving(target) {
    @next_fade_cap == longest_fade
  } else {
    @last_length() == min(over, @next_fade_cap)
      and @next_fade_cap == if @has_turned(old self) { over } else { (old self).next_fade_cap }
  }

  // No fade is ever made shorter than some change asked for.
  claim every length in 1..=over {
    if (old self).fades_last(length) { @fades_last(length) }
  }

  // Unless it's told to switch at once, the sound carries on from just where it was.
  claim every next: F32 {
    if over > 0 and @is_in_proved_range(next) { @signal(next) == (old self).signal(next) }
  } by {
    heard_alike(old self, self, next)
  }

  // Calling off a fade takes just the one change, and never brings up an unwanted tone.
  claim if (old self).is_leaving(target) { @samples_left() == over }
  claim every other: Tone {
    if (old self).is_leaving(target) and are_different(target, other) {
      @limit_of(other) <= (old self).share_of(other)
    }
  } by {
    shares_are_alike(old self, self, other)
  }

  // Any other change that disturbs a fade only brings up one that already has half of the blend.
  claim every other: Tone {
    if not @has_fade_of(old self) and are_different(target, other) {
      @limit_of(other) <= (old self).share_of(other) or (old self).share_of(other) >= least_half
    }
  } by {
    shares_are_alike(old self, self, other)
    prove @limit_of(other) == @share_of(other)
      or (@fade is some(now) and identical(now.target, other))
  }

  if over == 0 {
    (@tone, @fade, @waiting, @next_fade_cap) = (target, none, none, longest_fade)
  } else if edit @fade is some(fade) and fade.has_begun() {
    match rule_for(target, over, @tone, fade) {
      :call_off => {
        fade.turn_back(edit @tone, over)
        (@waiting, @next_fade_cap) = (none, longest_fade)
      }
      :turn_and_wait => {
        fade.turn_back(edit @tone, over)

        // If a slower fade could follow, a knob like this one could turn back every fade.
        (@waiting, @next_fade_cap) = (Change { target, length: over }, over)
      }
      :hurry_and_wait => {
        fade.hurry(over)
        @waiting = Change { target, length: min(over, @next_fade_cap) }
      }
    }
  } else {
    (@fade, @waiting) = (Fade(@tone, Change { target, length: min(over, @next_fade_cap) }), none)
  }
}
