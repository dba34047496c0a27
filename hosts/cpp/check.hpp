#pragma once

#include <cstdio>
#include <cstdlib>
#include <string>

#include "nightnoise.hpp"

// Unlike assert, this is never compiled out.
#define CHECK(...)                                                                   \
  do {                                                                               \
    if (!(__VA_ARGS__)) {                                                            \
      std::fprintf(stderr, "%s:%d: failed: %s\n", __FILE__, __LINE__, #__VA_ARGS__); \
      std::exit(1);                                                                  \
    }                                                                                \
  } while (false)

// Returns the message of the Error that the call throws.
template <class Call>
std::string refusal(Call call) {
  try {
    call();
  } catch (const nightnoise::Error &error) {
    return error.what();
  }
  return "nothing was thrown";
}

inline bool mentions(const std::string &message, const char *word) {
  return message.find(word) != std::string::npos;
}
