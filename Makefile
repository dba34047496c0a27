# Builds the library, and each program in hosts/cpp/ as dist/NAME.

CXXFLAGS = -std=c++20 -O2 -Wall -Wextra -Werror
CFLAGS = -O2
LIBRARY = dist/nightnoise_try.o dist/c/libnightnoise.a

dist/%: hosts/cpp/%.cpp $(wildcard hosts/cpp/*.hpp) $(LIBRARY)
	$(CXX) $(CXXFLAGS) -iquote dist/c $< $(LIBRARY) -pthread -o $@

dist/c/libnightnoise.a: nightnoise.stet $(wildcard src/*.stet)
	stet build nightnoise.stet --lib c -o dist/c

dist/nightnoise_try.o: dist/c/libnightnoise.a
	$(CC) $(CFLAGS) -c dist/c/nightnoise_try.c -o $@
