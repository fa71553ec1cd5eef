# Notes

## Open questions
- **What if the poses reveal only the sum of several dimensions?** The offsets along two parallel
  axes are an example. Keeping them all nominal would leave a real, measurable error in the arm. So
  one of them takes the whole correction, and the report says so. The others keep their nominal
  values and are listed.
- **What is a repeat?** Encoders jitter, so equal readings would be too narrow a test. Two
  measurements are repeats if every joint agrees within 0.1 degree or mm, ignoring whole turns.
- **What is better accuracy?** A root mean square (RMS) miss on the checking poses that is lower by
  at least 0.0001 mm, the last digit of the report. The worst miss is shown, but doesn't decide.

## Rules that must always hold
1. A dimension that my poses can't reveal keeps exactly its nominal value, and is listed.
2. Repeats of one pose are never used for both fitting and checking.
3. No correction file is written unless accuracy on the checking poses improves.
4. The checking poses have no say in the corrections or in the device's frame.
5. The accuracy that I'm shown is that of the dimensions in the file.
6. With good poses I get my arm's true dimensions, wherever the measuring device stands.
7. My input files are never overwritten, and a correction file is never left half written.
