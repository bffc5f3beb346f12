// What every call makes of a layout that's missing or wrong, and of several bad arguments.
#include <climits>
#include <type_traits>
#include <utility>

#include "harness.hpp"
#include "samples.hpp"

// Whether `Made{parts...}` compiles.
template <class Made, class... Parts>
constexpr auto can_make(int) -> decltype(Made{std::declval<Parts>()...}, true) {
  return true;
}

template <class...>
constexpr bool can_make(...) {
  return false;
}

constexpr auto applying = [](const Table &table, auto... given) -> decltype(table.apply(given...)) {};

// Pixels reach the library only by `apply` or in a Frame. Neither may guess at a part that's left out.
template <class... Parts>
constexpr bool are_enough = std::is_invocable_v<decltype(applying), Table, Parts...> ||
                            can_make<Frame, Parts...>(0) || std::is_constructible_v<Frame, Parts...>;

// These try every way of calling, with each part left out in turn. But a slip in the templates could pass them
// all, so `needs_layout` in test/hosts.sh also gives the compiler the two statements that a tool would write.
static_assert(are_enough<float *, std::size_t, Layout>);
static_assert(!are_enough<float *, std::size_t>);
static_assert(!are_enough<float *>);
static_assert(!are_enough<>);

TEST(a_wrong_layout_is_refused_with_its_number) {
  const Table table(2, numbers_of(2, negative));
  std::vector<float> pixels(12, 0.25f);
  const std::string reason = "the layout is wrong: 7 isn't rgb, rgba or premultiplied";
  EXPECT(refusal([&] { table.apply(pixels.data(), pixels.size(), Layout(7)); }) == reason);
  EXPECT(pixels == std::vector<float>(12, 0.25f));

  const std::vector<float> title = title_pixels();
  const Frame good = frame_of(title, Layout::premultiplied), bad = frame_of(pixels, Layout(7));
  EXPECT(refusal([&] { lutbake::compare({table}, table, bad, 0.1); }) == reason);
  EXPECT(refusal([&] { bake_for_footage({table}, {2}, 0.1, {good, bad, bad}, 0); }) == "in frame 1, " + reason);
}

TEST(any_wrong_layout_is_named_by_every_call_whatever_else_is_wrong) {
  const Table table(2, numbers_of(2, negative));
  std::vector<float> pixels(12, 0.25f);
  std::vector<int> numbers = {INT_MIN, INT_MAX};
  for (int i = 0; i < 600; i++) numbers.insert(numbers.end(), {-1 - i, 3 + i});

  for (int number : numbers) {
    const std::string reason = "the layout is wrong: " + std::to_string(number) + " isn't rgb, rgba or premultiplied";
    for (std::size_t count : {0, 7, 12}) {
      EXPECT(refusal([&] { table.apply(pixels.data(), count, Layout(number)); }) == reason);
      EXPECT(pixels == std::vector<float>(12, 0.25f));

      const Frame bad = {pixels.data(), count, Layout(number)};
      EXPECT(refusal([&] { lutbake::compare({table}, table, bad, 0.1); }) == reason);
      EXPECT(refusal([&] { lutbake::compare({}, table, bad, NAN); }) == reason);

      // The frames before it are empty, and the one after it has another wrong layout.
      for (std::size_t position : {0, 1, 12}) {
        std::vector<Frame> frames(position, {nullptr, 0, Layout::rgb});
        frames.insert(frames.end(), {bad, frame_of(pixels, Layout(1000))});
        const std::string wanted = "in frame " + std::to_string(position) + ", " + reason;
        EXPECT(refusal([&] { bake_for_footage({table}, {2}, 0.1, frames, 0); }) == wanted);
        EXPECT(refusal([&] { bake_for_footage({}, {1}, NAN, frames, -1); }) == wanted);
      }
    }
  }
}

TEST(a_call_with_several_bad_arguments_is_refused_for_the_first) {
  const Table bump(3, numbers_of(3, bumped)), identity(2, numbers_of(2, unchanged));
  EXPECT(refusal([&] { lutbake::bake({}, {}, -1); }) == "the stack has no tables");
  EXPECT(refusal([&] { lutbake::bake({bump}, {}, -1); }) == "the tolerance has to be 0 or more, not -1");
  EXPECT(refusal([&] { lutbake::bake({bump}, {300, 1}, 0); }) == "a table has 2 to 256 points on a side, not 300");

  const Frame empty = {nullptr, 0, Layout::rgb};
  EXPECT(refusal([&] { lutbake::compare({}, identity, empty, -1); }) == "the stack has no tables");
  EXPECT(refusal([&] { lutbake::compare({bump}, identity, empty, -1); }) ==
         "the tolerance has to be 0 or more, not -1");
}
