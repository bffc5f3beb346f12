// What runs the C++ tests, which try the built library as a tool sees it.
#pragma once

#include <atomic>
#include <cstddef>
#include <cstdint>
#include <stdexcept>
#include <string>

// Declares a test, which `main` then runs. Its body follows in braces.
#define TEST(name)                      \
  static void name();                   \
  static Test name##_test(#name, name); \
  static void name()

#define EXPECT(condition) expect((condition), #condition, __FILE__, __LINE__)

// The tests link themselves into a list, since a container's block would count as a leak.
struct Test {
  Test(const char *its_name, void (*its_body)());

  const char *name;
  void (*body)();
  Test *next = nullptr;
};

// Ends the program, and names the test that was running.
[[noreturn]] void fail(const char *why);

void expect(bool holds, const char *condition, const char *file, int line);

// Returns what `call` throws, and fails the test if it doesn't throw.
template <class Exception, class Call>
Exception thrown_by(Call call) {
  try {
    call();
  } catch (const Exception &exception) {
    return exception;
  }
  fail("a call didn't throw");
}

// Returns the reason for which `call` is refused.
template <class Call>
std::string refusal(Call call) {
  return thrown_by<std::invalid_argument>(call).what();
}

// The library's blocks and C++'s own are counted. They can be refused by their size, or after so many more.
inline std::atomic<long> live_blocks{0};
inline std::size_t largest_block = SIZE_MAX;
inline std::atomic<std::int64_t> grants_left{INT64_MAX};
