#include "harness.hpp"

#include <cstdio>
#include <cstdlib>

#include "lutbake.hpp"

static Test *first_test, **end_of_tests = &first_test;
static const Test *running;

Test::Test(const char *its_name, void (*its_body)()) : name(its_name), body(its_body) {
  *end_of_tests = this;
  end_of_tests = &next;
}

void fail(const char *why) {
  std::fprintf(stderr, "%s failed: %s\n", running->name, why);
  std::exit(1);
}

void expect(bool holds, const char *condition, const char *file, int line) {
  if (holds) return;
  std::fprintf(stderr, "%s:%d: ", file, line);
  fail(condition);
}

static bool is_granted(std::size_t size) { return size <= largest_block && grants_left-- > 0; }

static void *counted(void *block) {
  if (block) live_blocks++;
  return block;
}

static const lutbake_Allocator counting_allocator = {
    [](std::size_t size) { return is_granted(size) ? counted(std::malloc(size)) : nullptr; },
    [](std::size_t size) { return is_granted(size) ? counted(std::calloc(1, size)) : nullptr; },
    [](void *block, std::size_t size) { return is_granted(size) ? std::realloc(block, size) : nullptr; },
    [](void *block) {
      if (block) live_blocks--;
      std::free(block);
    },
};

// If these were inlined, gcc would warn that a block from `new` goes to `free`.
[[gnu::noinline]] void *operator new(std::size_t size) {
  if (void *block = counting_allocator.allocate(size)) return block;
  throw std::bad_alloc();
}

[[gnu::noinline]] void operator delete(void *block) noexcept { counting_allocator.release(block); }
void operator delete(void *block, std::size_t) noexcept { operator delete(block); }

int main() {
  lutbake_use_allocator(&counting_allocator);
  int passed = 0;
  for (running = first_test; running; running = running->next, passed++) {
    running->body();
    EXPECT(live_blocks == 0);
  }
  std::printf("The %d C++ tests passed.\n", passed);
}
