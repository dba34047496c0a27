# Builds the library, and each program in hosts/cpp/ as dist/NAME.

CXXFLAGS = -std=c++20 -O2 -Wall -Wextra -Werror
CFLAGS = -O2 -DSTET_HIDES_NOTHING
LIBRARY = dist/nightnoise_rt.o dist/nightnoise_try.o dist/c/libnightnoise.a

.PHONY: all
all: $(LIBRARY) dist/office

dist/%: hosts/cpp/%.cpp $(wildcard hosts/cpp/*.hpp) $(LIBRARY)
	$(CXX) $(CXXFLAGS) -iquote dist/c $< $(LIBRARY) -pthread -o $@

dist/%.o: dist/c/libnightnoise.a
	$(CC) $(CFLAGS) -c dist/c/$*.c -o $@

dist/c/libnightnoise.a: nightnoise.stet $(wildcard src/*.stet)
	stet build nightnoise.stet --lib c -o dist/c
